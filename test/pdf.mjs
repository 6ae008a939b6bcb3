// Reads the text off each page of a PDF. It knows only as much of the format as Chromium writes.
import zlib from 'node:zlib'

// A box is [left, bottom, right, top], in points from the paper's bottom left corner.
const boxRound = points => [Math.min, Math.max].flatMap(end => [0, 1].map(axis => end(...points.map(it => it[axis]))))
const common = (a, b) => a.map((edge, side) => (side < 2 ? Math.max : Math.min)(edge, b[side]))
const overlaps = (a, b) => a[0] < b[2] && b[0] < a[2] && a[1] < b[3] && b[1] < a[3]
const holds = (a, b) => a[0] <= b[0] && a[1] <= b[1] && a[2] >= b[2] && a[3] >= b[3]

const place = ([a, b, c, d, e, f], x, y) => [a * x + c * y + e, b * x + d * y + f]
const times = ([a, b, c, d, e, f], m) => {
  const linear = [...m.slice(0, 4), 0, 0]
  return [...place(linear, a, b), ...place(linear, c, d), ...place(m, e, f)]
}

function fontOf(object, objects) {
  const letters = new Map(), widths = new Map(), hex = digits => parseInt(digits, 16)
  const map = objects.stream(object.match(/\/ToUnicode (\d+)/)[1]).split('endcodespacerange')[1]
  for (const line of map.match(/^<.*/gm)) {
    const codes = line.match(/\w+/g), start = codes.pop().match(/..../g).map(hex)
    for (let code = hex(codes[0]); code <= hex(codes.at(-1)); code++) {
      letters.set(code, String.fromCharCode(start[0] + code - hex(codes[0]), ...start.slice(1)))
    }
  }

  const glyphs = objects.get(object.match(/\/DescendantFonts \[(\d+)/)[1])
  const listed = glyphs.match(/\/W \[(.*)\]/)?.[1] ?? ''
  for (const [, first, list, last, width] of listed.matchAll(/(\d+) (?:\[(.*?)\]|(\d+) (\S+))/g)) {
    const run = list?.split(' ') ?? Array(last - first + 1).fill(width)
    run.forEach((it, at) => widths.set(Number(first) + at, it / 1000))
  }

  const usualWidth = glyphs.match(/\/DW (\S+?)\b/)[1] / 1000
  return code => ({ letter: letters.get(code) ?? '', width: widths.get(code) ?? usualWidth })
}

// The letters in the order they're painted. One is hidden if it's cut by an edge, or painted over.
function lettersOn(page, objects) {
  const resource = name => objects.get(page.match(new RegExp(`${name} (\\d+) 0 R`))[1])
  const paper = page.match(/\/MediaBox \[(.*?)\]/)[1].split(' ').map(Number)
  const letters = [], saved = [], fonts = {}
  let state = { matrix: [1, 0, 0, 1, 0, 0], clip: paper, isOpaque: true }
  let operands = [], points = [], font, size, line, advance

  const cover = box => { for (const it of letters) it.isHidden ||= overlaps(it.box, box) }

  function show(code) {
    const { letter, width } = font(code), matrix = times(line, state.matrix)
    // This is the middle of the letter, so that neighbors don't touch.
    const box = boxRound([[0.2, 0.1], [0.8, 0.6]].map(([x, y]) => place(matrix, advance + x * width * size, y * size)))
    advance += width * size
    if (letter.trim() === '' || !overlaps(state.clip, box)) return
    cover(box)
    const height = size * Math.min(Math.abs(matrix[0]), Math.abs(matrix[3]))
    letters.push({ letter: letter.normalize('NFKC'), box, height, isHidden: !holds(state.clip, box) })
  }

  const content = objects.stream(page.match(/\/Contents (\d+)/)[1]).replace(/<<.*?>>/gs, ' ')
  for (const token of content.match(/\S+/g) ?? []) {
    if (!/^[A-Za-z]/.test(token)) { operands.push(token); continue }
    const numbers = operands.map(Number)
    switch (token) {
      case 'q': saved.push({ ...state }); break
      case 'Q': state = saved.pop(); break
      case 'cm': state.matrix = times(numbers, state.matrix); break
      case 'gs': state.isOpaque = /\/ca 1\b/.test(resource(operands[0])); break
      case 'm': case 'l': case 'c': points.push(place(state.matrix, ...numbers.slice(-2))); break
      case 're': {
        const [x, y, width, height] = numbers
        points.push(place(state.matrix, x, y), place(state.matrix, x + width, y + height))
        break
      }
      case 'W': case 'W*': state.clip = common(state.clip, boxRound(points)); break
      case 'f': case 'f*': if (state.isOpaque) cover(common(state.clip, boxRound(points))); points = []; break
      case 'n': case 'S': points = []; break
      case 'Tf': [font, size] = [fonts[operands[0]] ??= fontOf(resource(operands[0]), objects), numbers[1]]; break
      case 'Tm': [line, advance] = [numbers, 0]; break
      case 'Td': [line, advance] = [times([1, 0, 0, 1, ...numbers], line), 0]; break
      case 'Tj': for (const code of operands[0].match(/\w{4}/g)) show(parseInt(code, 16))
    }

    operands = []
  }

  return letters
}

// Returns a list of letters for each page.
export function readPages(pdf) {
  const found = pdf.toString('latin1').matchAll(/(\d+) 0 obj\n(.*?)\nendobj/gs)
  const objects = new Map([...found].map(([, number, body]) => [number, body]))
  objects.stream = number => {
    const [, head, bytes] = objects.get(number).match(/(.*?)stream\n(.*)\nendstream/s)
    return head.includes('/FlateDecode') ? zlib.inflateSync(Buffer.from(bytes, 'latin1')).toString('latin1') : bytes
  }

  return [...objects.values()].filter(it => /^<<\/Type \/Page\b/.test(it)).map(it => lettersOn(it, objects))
}
