#!/usr/bin/env node
// Looks at the page with the system's forced colors and on paper, where a browser drops backgrounds.
import { withChromium } from "./chromium.mjs"
import { contrast, looksDifferent, printedShapes, screenshot } from "./pictures.mjs"

function expect(display, rule, faults) {
  if (faults.length === 0) return
  console.log(`${display}: expected that ${rule}. Faults (${faults.length}): ${faults.slice(0, 4).join("; ")}`)
  process.exitCode = 1
}

const boxesOf = (tab, selector) => tab.run(selector => {
  const found = [...document.querySelectorAll(selector)]
  if (found.length === 0) throw Error(`nothing matches ${selector}`)
  return found.map(element => ({ ...element.getBoundingClientRect().toJSON(), name: element.textContent }))
}, selector)

function isReadable(picture, box) {
  const [ground, ...inks] = picture.colorsIn(box)
  return inks.some(ink => contrast(ground, ink) >= 4.5)
}

async function checkChosenRelease(display, tab) {
  const picture = await screenshot(tab)
  const words = await boxesOf(tab, ".release[aria-pressed=true] :is(strong, .mean)")
  expect(display, "v4.2 is chosen", words.map(box => box.name).join() === "v4.2,avg 450.1 ms" ? [] : [words[0].name])
  expect(display, "its name and average are readable", words.filter(box => !isReadable(picture, box)).map(box => box.name))

  const [chosen] = await boxesOf(tab, ".release[aria-pressed=true]")
  const others = await boxesOf(tab, ".release[aria-pressed=false]")
  const isAlike = box => contrast(picture.colorsIn(box)[0], picture.colorsIn(chosen)[0]) < 3
  expect(display, "it stands out from the other cards", others.filter(isAlike).map(box => box.name))

  // A bar in one of the services' colors isn't black, white or gray.
  const hasNoBar = box => !picture.colorsIn(box).some(([r, g, b]) => looksDifferent([r, g, b], [g, b, r]))
  const tracks = await boxesOf(tab, ".waits, .chain .track, :is(.service, .branch, .lane).service-bank .track")
  expect(display, "each card, the chain and Bank's rows have bars", tracks.filter(hasNoBar).map(box => `one at y ${box.y}`))
}

// Bank has a bar on each card, a piece of the chain, and two bars in the ranking and in each tree.
async function checkBankOnPaper(display, tab) {
  const bars = (await printedShapes(tab, { printBackground: false })).get("128,10,92") ?? 0
  expect(display, "Bank's bars are printed", bars >= 6 + 1 + 3 * 2 ? [] : [`${bars} shapes in its color`])
}

// Runs in the page. Finds a point in each bar and each name's key that no other bar covers.
function findMarks() {
  const serviceOf = mark => mark.closest("[class*=service-]").className.match(/service-(?!name)(\w+)/)[1]
  const keys = [...document.querySelectorAll(".service-name")].map(name => {
    const { x, y, height } = name.getBoundingClientRect()
    return { service: serviceOf(name), kind: "key", x: x + 4, y: y + height / 2 }
  })

  const bars = [...document.querySelectorAll(".bar, .waits > *")].flatMap(bar => {
    const box = bar.getBoundingClientRect(), y = box.y + box.height / 2
    for (let x = box.left + 3; x < box.right - 3; x++) {
      if ([-3, 0, 3].some(step => document.elementFromPoint(x + step, y) !== bar)) continue
      return [{ service: serviceOf(bar), kind: bar.matches(".pale") ? "pale" : "solid", x, y }]
    }

    return []
  })

  return [...keys, ...bars]
}

async function checkEveryBar(display, tab) {
  const marks = await tab.run(findMarks), picture = await screenshot(tab)
  const setOpacity = opacity => tab.run(opacity => {
    for (const bar of document.querySelectorAll(".bar, .waits > *")) bar.style.opacity = opacity
  }, opacity)
  await setOpacity("0")
  const bare = await screenshot(tab)
  await setOpacity("")

  const describe = mark => `${mark.service}'s ${mark.kind} at y ${Math.round(mark.y)}`
  const bars = marks.filter(mark => mark.kind !== "key"), solids = marks.filter(mark => mark.kind !== "pale")
  const differ = (mark, other) => looksDifferent(picture.colorAt(mark), picture.colorAt(other))
  expect(display, "there are bars to look at", bars.length > 100 ? [] : [`${bars.length} bars`])
  expect(display, "each bar shows", bars.filter(bar => !looksDifferent(picture.colorAt(bar), bare.colorAt(bar))).map(describe))
  expect(display, "each service has one color of its own", solids.filter(
    mark => solids.some(other => differ(mark, other) === (mark.service === other.service))
  ).map(describe))
  expect(display, "pale is told from solid", bars.filter(
    bar => bar.kind === "pale" && solids.some(solid => solid.service === bar.service && !differ(bar, solid))
  ).map(describe))
}

// Runs in the page. What's disabled is meant to be faint.
function findWords() {
  const parents = [...document.querySelectorAll("main :not(:disabled, .sr-only, select *)")]
  return parents.flatMap(parent => [...parent.childNodes]).flatMap(node => {
    if (!(node instanceof Text) || node.data.trim() === "") return []
    const range = new Range()
    range.selectNode(node)
    return [...range.getClientRects()].filter(box => box.width > 5).map(box => ({ ...box.toJSON(), name: node.data }))
  })
}

async function checkEveryWordAndChoice(display, tab) {
  const picture = await screenshot(tab), words = await tab.run(findWords)
  expect(display, "there are words to look at", words.length > 300 ? [] : [`${words.length} words`])
  expect(display, "every word is readable", words.filter(box => !isReadable(picture, box)).map(box => box.name))

  const groundOf = box => picture.colorsIn(box)[0]
  const unchosen = (await boxesOf(tab, "[aria-pressed=false]")).map(groundOf)
  const isAlike = ground => unchosen.some(other => contrast(ground, other) < 3)
  const chosen = await boxesOf(tab, "[aria-pressed=true]")
  expect(display, "whatever is chosen stands out", chosen.filter(box => isAlike(groundOf(box))).map(box => box.name))
}

// Only the gray behind the panels, and the paper's own white, may be left out.
async function checkEveryShapeOnPaper(display, tab) {
  const whole = await printedShapes(tab, { printBackground: true })
  const usual = await printedShapes(tab, { printBackground: false })
  const lost = [...whole.keys()].filter(color => !["242,244,248", "255,255,255"].includes(color) && (usual.get(color) ?? 0) < whole.get(color))
  expect(display, "leaving out backgrounds loses no shape", lost.map(color => `those in ${color}`))
}

// This leaves Bank chosen in the ranking and in the plan, and the keys on a row of the merged tree.
async function makePlan(tab) {
  for (const service of ["fraud", "bank"]) {
    await tab.click(`.service.service-${service}`)
    await tab.click("aside .primary")
  }

  await tab.run(() => document.querySelector("[role=tree]").focus({ focusVisible: true }))
}

await withChromium(async open => {
  for (const scheme of ["light", "dark"]) {
    const forced = await open({ "forced-colors": "active", "prefers-color-scheme": scheme })
    await forced.click(".release", "v4.2")
    await checkChosenRelease(`forced ${scheme}`, forced)
    await makePlan(forced)
    await checkEveryBar(`forced ${scheme}`, forced)
    await checkEveryWordAndChoice(`forced ${scheme}`, forced)

    const printed = await open({ "prefers-color-scheme": scheme })
    await printed.click(".release", "v4.2")
    await checkBankOnPaper(`printed from ${scheme}`, printed)
    await makePlan(printed)
    await checkEveryShapeOnPaper(`printed from ${scheme}`, printed)
  }
})
