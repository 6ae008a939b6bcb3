// Opens a sheet in the built page, and prints it in Chromium.
import { spawn } from 'node:child_process'
import { once } from 'node:events'
import fs from 'node:fs'
import http from 'node:http'
import os from 'node:os'
import path from 'node:path'

const types = { '.html': 'text/html', '.js': 'text/javascript', '.css': 'text/css' }

async function serve(site) {
  const server = http.createServer((request, response) => {
    const name = new URL(request.url, 'http://localhost').pathname
    const file = path.join(site, name === '/' ? 'index.html' : name)
    if (!fs.existsSync(file)) return response.writeHead(404).end()
    response.setHeader('content-type', types[path.extname(file)] ?? 'application/octet-stream')
    response.end(fs.readFileSync(file))
  })

  await once(server.listen(0, '127.0.0.1'), 'listening')
  return server
}

// Returns a function that sends a command of Chromium's DevTools protocol, and waits for its answer.
function connect(browser) {
  const waiting = new Map()
  let lastId = 0, unread = ''
  browser.stdio[4].setEncoding('utf8').on('data', text => {
    const messages = (unread + text).split('\0')
    unread = messages.pop()
    for (const message of messages.map(it => JSON.parse(it))) waiting.get(message.id)?.(message)
  })

  return (method, params = {}, sessionId) => new Promise((resolve, reject) => {
    waiting.set(++lastId, ({ result, error }) => error ? reject(new Error(error.message)) : resolve(result))
    browser.stdio[3].write(JSON.stringify({ id: lastId, method, params, sessionId }) + '\0')
  })
}

// These two run in the page.
async function openFile(csv) {
  const until = async isDone => { while (!isDone()) await new Promise(wake => setTimeout(wake, 20)) }
  await until(() => document.querySelector('#sheet td'))
  const input = document.querySelector('input[type=file]'), chosen = new DataTransfer()
  chosen.items.add(new File([csv], 'Printout.csv', { type: 'text/csv' }))
  input.files = chosen.files
  input.dispatchEvent(new Event('change', { bubbles: true }))
  await until(() => document.querySelector('.title').value === 'Printout')
}

function shownTexts() {
  const walker = document.createTreeWalker(document.querySelector('main'), NodeFilter.SHOW_TEXT)
  const texts = []
  while (walker.nextNode()) {
    const { data, parentElement } = walker.currentNode
    if (parentElement.getClientRects().length > 0) texts.push(data)
  }

  return texts
}

// `work` is given a function that prints a sheet's CSV on papers, whose sizes are in inches. That
// returns a PDF for each paper, and every text that the page means to print.
export async function withPrinter(site, work) {
  const server = await serve(site), profile = fs.mkdtempSync(path.join(os.tmpdir(), 'printout-'))
  const flags = ['--headless', '--remote-debugging-pipe', `--user-data-dir=${profile}`]
  // Chromium can't have its sandbox as root.
  if (process.getuid?.() === 0) flags.push('--no-sandbox')
  const program = process.env.CHROME ?? process.env.CHROME_PATH ?? 'chromium'
  const browser = spawn(program, flags, { stdio: ['ignore', 'ignore', 'ignore', 'pipe', 'pipe'] })
  const send = connect(browser)

  async function print(csv, papers) {
    const { browserContextId } = await send('Target.createBrowserContext')
    const { targetId } = await send('Target.createTarget', { url: 'about:blank', browserContextId })
    const { sessionId } = await send('Target.attachToTarget', { targetId, flatten: true })
    const tell = (method, params) => send(method, params, sessionId)
    const run = async (code, argument) => {
      const expression = `(${code})(${JSON.stringify(argument)})`
      const answer = await tell('Runtime.evaluate', { expression, awaitPromise: true, returnByValue: true })
      if (answer.exceptionDetails) throw new Error(answer.result.description)
      return answer.result.value
    }

    await tell('Page.navigate', { url: `http://127.0.0.1:${server.address().port}/` })
    await run(openFile, csv)
    const pdfs = []
    for (const [paperWidth, paperHeight] of papers) {
      const { data } = await tell('Page.printToPDF', { landscape: true, paperWidth, paperHeight })
      pdfs.push(Buffer.from(data, 'base64'))
    }

    await tell('Emulation.setDeviceMetricsOverride', { width: 980, height: 700, deviceScaleFactor: 1, mobile: false })
    await tell('Emulation.setEmulatedMedia', { media: 'print' })
    const texts = await run(shownTexts)
    await send('Target.disposeBrowserContext', { browserContextId })
    return { pdfs, texts }
  }

  try {
    await work(print)
  } finally {
    send('Browser.close')
    await once(browser, 'exit')
    server.close()
    fs.rmSync(profile, { recursive: true, force: true, maxRetries: 5 })
  }
}
