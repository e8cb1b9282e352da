// Reads the colors in a screenshot or a printout. A color is [red, green, blue], each up to 255.
import { inflateSync } from "node:zlib"

// Decodes the one kind of PNG that Chromium writes, which has three bytes for each pixel.
function decodePng(png) {
  if (png[24] !== 8 || png[25] !== 2) throw Error("the screenshot isn't in 8-bit RGB")
  const chunks = []
  for (let at = 8; at < png.length; at += png.readUInt32BE(at) + 12) {
    if (png.toString("latin1", at + 4, at + 8) === "IDAT") chunks.push(png.subarray(at + 8, at + 8 + png.readUInt32BE(at)))
  }

  // Each row begins with the number of its filter, which guesses a byte from its neighbors.
  const bytes = inflateSync(Buffer.concat(chunks)), stride = 3 * png.readUInt32BE(16) + 1
  for (let row = 0; row < bytes.length; row += stride) {
    for (let at = row + 1; at < row + stride; at++) {
      const left = at > row + 3 ? bytes[at - 3] : 0, up = bytes[at - stride] ?? 0
      const corner = at > row + 3 ? bytes[at - stride - 3] ?? 0 : 0
      const miss = guess => Math.abs(left + up - corner - guess)
      const nearest = () => [left, up, corner].reduce((best, guess) => miss(guess) < miss(best) ? guess : best)
      bytes[at] += bytes[row] === 4 ? nearest() : [0, left, up, (left + up) >> 1][bytes[row]]
    }
  }

  return (x, y) => [...bytes.subarray(y * stride + 3 * x + 1, y * stride + 3 * x + 4)]
}

// Places are in the page's pixels. `colorsIn` gives each color in a box once, the commonest first.
export async function screenshot(tab) {
  const pixel = decodePng(Buffer.from((await tab.send("Page.captureScreenshot")).data, "base64"))
  const ratio = await tab.run(() => devicePixelRatio)
  const colorAt = ({ x, y }) => pixel(Math.floor(x * ratio), Math.floor(y * ratio))

  function colorsIn({ left, right, top, bottom }) {
    const counts = new Map()
    for (let y = top + 1; y < bottom - 1; y += 1 / ratio) {
      for (let x = left; x < right; x += 1 / ratio) count(counts, colorAt({ x, y }))
    }

    return [...counts].sort((a, b) => b[1] - a[1]).map(([color]) => color.split(",").map(Number))
  }

  return { colorAt, colorsIn }
}

// Prints to a PDF, and returns how many shapes it fills with each color, by keys such as "255,0,0".
export async function printedShapes(tab, { printBackground }) {
  const pdf = Buffer.from((await tab.send("Page.printToPDF", { printBackground })).data, "base64").toString("latin1")
  const counts = new Map()
  for (const [, packed] of pdf.matchAll(/FlateDecode[^>]*>> stream\n(.*?)\nendstream/gs)) {
    // In a PDF, "rg" chooses a color and "f" fills a shape, and "q" and "Q" save and restore.
    const saved = []
    let color = [0, 0, 0]
    for (const line of inflateSync(Buffer.from(packed, "latin1")).toString("latin1").split("\n")) {
      if (line.endsWith(" rg")) color = line.split(" ").slice(-4, -1).map(part => Math.round(255 * part))
      if (line === "q") saved.push(color)
      if (line === "Q") color = saved.pop()
      if (line === "f" || line === "f*") count(counts, color)
    }
  }

  return counts
}

function count(counts, color) {
  counts.set(`${color}`, (counts.get(`${color}`) ?? 0) + 1)
}

// WCAG's ratio, from 1 to 21. It asks 4.5 of words, and 3 of anything else that shows a state.
export function contrast(...colors) {
  const linear = part => part <= 10 ? part / 3294.6 : ((part / 255 + 0.055) / 1.055) ** 2.4
  const lights = colors.map(([r, g, b]) => 0.2126 * linear(r) + 0.7152 * linear(g) + 0.0722 * linear(b) + 0.05)
  return Math.max(...lights) / Math.min(...lights)
}

export function looksDifferent(color, other) {
  return color.some((part, at) => Math.abs(part - other[at]) >= 24)
}
