// What must never be wrong with a printout.
import { withPrinter } from './chromium.mjs'
import { readPages } from './pdf.mjs'
import { csvOf } from './sheets.mjs'

const papers = { Letter: [8.5, 11], A4: [8.27, 11.69] }

// In points. The printed sheet's type is about 8.
const smallestType = 7

const pictureHeading = 'Where the support costs go'

// A page mustn't end with one of these, which are the ends of the panels' and the tables' headings.
const headingEnds = [
  'Costs and usage', "isn't charged.", 'finally bears', 'ignores them.', 'by original source',
  'on top of its own cost.', 'Difference', pictureHeading, 'each cost ends up.', 'The circles, solved',
  'what they used.', 'Full cost Rate', 'Allocation schedule', "as it's booked.", 'Ends with', 'a revenue team',
]

const squeezed = text => text.normalize('NFKC').replace(/\s/g, '')
const textOf = letters => letters.map(it => it.isHidden ? '\0' : it.letter).join('')

function lastLine(letters) {
  const lowest = letters.reduce((least, it) => Math.min(least, it.box[1]), Infinity)
  return textOf(letters.filter(it => it.box[1] < lowest + 3))
}

function* faultsOf(sheet, pages, texts) {
  for (const [at, letters] of pages.entries()) {
    const page = `page ${at + 1}`, hidden = letters.filter(it => it.isHidden).map(it => it.letter).join('')
    if (letters.length === 0) yield `${page} is blank`
    if (hidden) yield `${page} hides or cuts "${hidden.slice(0, 60)}"`
    if (letters.some(it => it.height < smallestType)) yield `${page} has type that's too small to read`
    if (headingEnds.some(end => lastLine(letters).endsWith(squeezed(end)))) yield `${page} ends with a heading`
  }

  // An equation that's taller than a page has the table's headings in the middle of it.
  const pieces = texts.flatMap(text => text.length > 1000 ? text.match(/\S{1,20}/g) : [text])
  const printed = pages.map(textOf).join(''), wanted = Map.groupBy(pieces.map(squeezed), text => text)
  const missing = [...wanted].filter(([text, all]) => text && printed.split(text).length - 1 < all.length)
  if (missing.length > 0) yield `${missing.length} texts can't be read, such as "${missing[0][0].slice(0, 60)}"`

  // A sheet with no team is blocked, and one with no support department has no picture.
  if (sheet.supports === sheet.names.length) return
  if (!printed.includes(squeezed('Adds up to the original costs'))) yield "it doesn't say that it adds up"
  if (sheet.supports === 0) return
  const picture = pages.map(textOf).find(it => it.includes(squeezed(pictureHeading)))?.split(squeezed(pictureHeading))[1]
  const unnamed = sheet.names.filter(name => !picture?.includes(squeezed(name.slice(0, 16))))
  if (unnamed.length > 0) yield `${unnamed.length} names aren't under the picture's heading`
}

// Prints each sheet on each paper, says what's wrong, and has the script fail if anything is.
export async function checkPrintouts(sheets) {
  await withPrinter(process.env.SITE, async print => {
    for (const sheet of sheets) {
      const { pdfs, texts } = await print(csvOf(sheet), Object.values(papers))
      for (const [at, paper] of Object.keys(papers).entries()) {
        for (const fault of faultsOf(sheet, readPages(pdfs[at]), texts)) {
          console.log(`${sheet.title}, on ${paper}: ${fault}`)
          process.exitCode = 1
        }
      }
    }
  })
}
