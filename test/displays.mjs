#!/usr/bin/env node
// Looks at the page with the system's forced colors and on paper, where a browser drops backgrounds.
import { withChromium } from "./chromium.mjs"
import { contrast, looksDifferent, printedShapes, screenshot } from "./pictures.mjs"

function expect(display, rule, faults) {
  if (faults.length === 0) return
  console.log(`${display}: ${rule}, but ${faults.length} fail, such as ${[...new Set(faults)].slice(0, 4).join("; ")}`)
  process.exitCode = 1
}

const boxesOf = (tab, selector) => tab.run(selector => {
  const found = [...document.querySelectorAll(selector)]
  if (found.length === 0) throw Error(`nothing matches ${selector}`)
  return found.map(element => ({ ...element.getBoundingClientRect().toJSON(), name: element.textContent }))
}, selector)

function isReadable(picture, box) {
  const [ground, ...inks] = picture.colorsIn(box)
  return inks.some(ink => contrast(ground, ink) >= 4.5)
}

async function checkChosenRelease(display, tab) {
  const picture = await screenshot(tab)
  const words = await boxesOf(tab, ".release[aria-pressed=true] :is(strong, .mean)")
  expect(display, "v4.2 is chosen", words.map(box => box.name).join() === "v4.2,avg 450.1 ms" ? [] : [words[0].name])
  expect(display, "its name and average are readable", words.filter(box => !isReadable(picture, box)).map(box => box.name))

  const [chosen] = await boxesOf(tab, ".release[aria-pressed=true]")
  const others = await boxesOf(tab, ".release[aria-pressed=false]")
  const isAlike = box => contrast(picture.colorsIn(box)[0], picture.colorsIn(chosen)[0]) < 3
  expect(display, "it stands out from the other cards", others.filter(isAlike).map(box => box.name))

  // A bar in one of the services' colors isn't black, white or gray.
  const hasNoBar = box => !picture.colorsIn(box).some(([r, g, b]) => looksDifferent([r, g, b], [g, b, r]))
  const tracks = await boxesOf(tab, ".waits, .chain .track, :is(.service, .branch, .lane).service-bank .track")
  expect(display, "each card, the chain and Bank's rows have bars", tracks.filter(hasNoBar).map(box => `one at y ${box.y}`))
}

// Bank has a bar on each card, a piece of the chain, and two bars in the ranking and in each tree.
async function checkBankOnPaper(display, tab) {
  const bars = (await printedShapes(tab, { printBackground: false })).get("128,10,92") ?? 0
  expect(display, "Bank's bars are printed", bars >= 6 + 1 + 3 * 2 ? [] : [`${bars} shapes in its color`])
}

await withChromium(async open => {
  for (const scheme of ["light", "dark"]) {
    const forced = await open({ "forced-colors": "active", "prefers-color-scheme": scheme })
    await forced.click(".release:nth-child(4)")
    await checkChosenRelease(`forced ${scheme}`, forced)

    const printed = await open({ "prefers-color-scheme": scheme })
    await printed.click(".release:nth-child(4)")
    await checkBankOnPaper(`printed from ${scheme}`, printed)
  }
})
