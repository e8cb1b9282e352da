// Opens the built site in Chromium, for the displays that a page test can't turn on.
import { spawn } from "node:child_process"
import { once } from "node:events"
import { existsSync, mkdtempSync, readFileSync, rmSync } from "node:fs"
import { createServer } from "node:http"
import { tmpdir } from "node:os"
import { extname, join } from "node:path"

const contentTypes = { ".html": "text/html", ".js": "text/javascript", ".css": "text/css" }

async function serve(site) {
  const server = createServer((request, response) => {
    const { pathname } = new URL(request.url, "http://127.0.0.1")
    const file = join(site, pathname === "/" ? "index.html" : pathname)
    if (!existsSync(file)) return response.writeHead(404).end()
    response.writeHead(200, { "content-type": contentTypes[extname(file)] ?? "text/plain" })
    response.end(readFileSync(file))
  })

  await once(server.listen(0, "127.0.0.1"), "listening")
  return server.unref()  // If Chromium dies, the script fails at once and doesn't hang.
}

// Returns a function that sends one command of the DevTools protocol, whose messages end in a zero.
function connect(chromium) {
  const [, , , commands, replies] = chromium.stdio
  const waiting = new Map()
  let unread = ""
  replies.setEncoding("utf8").on("data", text => {
    const messages = (unread + text).split("\0")
    unread = messages.pop()
    for (const message of messages.map(json => JSON.parse(json))) waiting.get(message.id)?.(message)
  })

  return async (method, params = {}, sessionId) => {
    const id = waiting.size + 1
    commands.write(JSON.stringify({ id, method, params, sessionId }) + "\0")
    const { result, error } = await new Promise(resolve => waiting.set(id, resolve))
    if (error) throw Error(`${method}: ${error.message}`)
    return result
  }
}

// `features` are the media features that the page is to have, as in { "forced-colors": "active" }.
async function openTab(command, url, features) {
  const { targetId } = await command("Target.createTarget", { url: "about:blank" })
  const { sessionId } = await command("Target.attachToTarget", { targetId, flatten: true })
  const send = (method, params) => command(method, params, sessionId)

  // Calls `code` in the page, and returns its result.
  async function run(code, ...values) {
    const expression = `(${code})(...${JSON.stringify(values)})`
    const reply = await send("Runtime.evaluate", { expression, awaitPromise: true, returnByValue: true })
    if (reply.exceptionDetails) throw Error(reply.exceptionDetails.exception.description)
    return reply.result.value
  }

  // The window is tall enough for the whole page, and no bar is caught sliding.
  await send("Emulation.setDeviceMetricsOverride", { width: 1440, height: 2600, deviceScaleFactor: 2, mobile: false })
  await send("Emulation.setEmulatedMedia", {
    features: Object.entries({ ...features, "prefers-reduced-motion": "reduce" }).map(([name, value]) => ({ name, value })),
  })
  await send("Page.navigate", { url })

  // Waits for an element that matches the selector and has the words, and clicks it.
  const click = (selector, words = "") => run(async (selector, words) => {
    const find = () => [...document.querySelectorAll(selector)].find(element => element.textContent.includes(words))
    while (!find()) await new Promise(requestAnimationFrame)
    find().click()
    await new Promise(requestAnimationFrame)
  }, selector, words)

  return { send, run, click }
}

// Calls `steps` with a function that opens a tab. Nothing is left running afterward.
export async function withChromium(steps) {
  const profile = mkdtempSync(join(tmpdir(), "displays-"))
  const flags = ["--headless", "--remote-debugging-pipe", `--user-data-dir=${profile}`]
  if (process.env.STET_NO_BROWSER_SANDBOX === "1") flags.push("--no-sandbox")
  const chromium = spawn(process.env.CHROME_PATH ?? "chromium", flags, {
    stdio: ["ignore", "ignore", "ignore", "pipe", "pipe"],
  })

  const command = connect(chromium)
  const server = await serve(process.env.SITE)
  try {
    await steps(features => openTab(command, `http://127.0.0.1:${server.address().port}/`, features))
  } finally {
    command("Browser.close")
    await once(chromium, "exit")
    server.close()
    rmSync(profile, { recursive: true, maxRetries: 5 })
  }
}
