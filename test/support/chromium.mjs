// Serves the built site on the loopback address, and drives Chromium through its DevTools pipe.
import { spawn } from "node:child_process"
import { once } from "node:events"
import { mkdtemp, readFile, rm } from "node:fs/promises"
import { createServer } from "node:http"
import { tmpdir } from "node:os"
import { extname, join } from "node:path"

const types = { ".html": "text/html", ".js": "text/javascript", ".css": "text/css" }
const timeLimitMs = 300_000

async function serve(folder) {
  const server = createServer(async (request, response) => {
    const { pathname } = new URL(request.url, "http://127.0.0.1")
    const file = join(folder, pathname === "/" ? "index.html" : pathname)
    const body = await readFile(file).catch(() => null)
    response.writeHead(body ? 200 : 404, { "content-type": types[extname(file)] ?? "text/plain" })
    response.end(body)
  })
  await once(server.listen(0, "127.0.0.1"), "listening")
  return server
}

// Starts Chromium with one tab. Its processes are a group, so that they can be killed together.
async function launch(profile, prelude) {
  const flags = ["--headless", "--remote-debugging-pipe", `--user-data-dir=${profile}`]
  flags.push("--disable-background-networking", "--disable-dev-shm-usage")
  if (process.env.STET_NO_BROWSER_SANDBOX === "1") flags.push("--no-sandbox")
  const chromium = spawn(process.env.CHROME_PATH ?? process.env.CHROME ?? "chromium", flags, {
    stdio: ["ignore", "ignore", "ignore", "pipe", "pipe"],
    timeout: timeLimitMs,
    detached: true,
  })
  const endedEarly = () => {
    throw new Error("Chromium ended before the tests did")
  }
  chromium.on("exit", endedEarly)

  // A reply is awaited by its id, and an event by its name.
  const awaited = new Map()
  const arrival = key => new Promise(resolve => awaited.set(key, resolve))
  let unread = ""
  chromium.stdio[4].setEncoding("utf8").on("data", chunk => {
    const texts = (unread + chunk).split("\0")
    unread = texts.pop()
    for (const message of texts.map(text => JSON.parse(text))) {
      awaited.get(message.id ?? message.method)?.(message)
    }
  })

  let lastId = 0
  async function call(method, params = {}, sessionId) {
    const id = ++lastId
    chromium.stdio[3].write(JSON.stringify({ id, method, params, sessionId }) + "\0")
    const { result, error } = await arrival(id)
    if (error) throw new Error(`${method}: ${error.message}`)
    return result
  }

  const { targetId } = await call("Target.createTarget", { url: "about:blank" })
  const { sessionId } = await call("Target.attachToTarget", { targetId, flatten: true })
  await call("Page.enable", {}, sessionId)
  await call("Page.addScriptToEvaluateOnNewDocument", { source: prelude }, sessionId)

  async function endBy(step) {
    const ended = once(chromium.off("exit", endedEarly), "exit")
    step()
    await ended
  }

  return {
    arrival,
    call: (method, params) => call(method, params, sessionId),
    close: () => endBy(() => call("Browser.close")),
    kill: () => endBy(() => process.kill(-chromium.pid, "SIGKILL")),
  }
}

// `prelude` is a script that runs before the page's own, at each load.
export async function openSite(folder, prelude) {
  const server = await serve(folder)
  const profile = await mkdtemp(join(tmpdir(), "grapes-"))
  let browser = await launch(profile, prelude)

  // Loads the page afresh, with room to record this many seconds, and runs a function in it. That
  // can use its arguments, but nothing else from this side.
  async function record(seconds, steps, ...args) {
    await load(`http://127.0.0.1:${server.address().port}/?seconds=${seconds}`)
    return evaluate(steps, ...args)
  }

  async function load(url) {
    const loaded = browser.arrival("Page.loadEventFired")
    await browser.call("Page.navigate", { url })
    await loaded
  }

  async function evaluate(steps, ...args) {
    const expression = `studio.ready().then(() => (${steps})(...${JSON.stringify(args)}))`
    const options = { expression, awaitPromise: true, returnByValue: true }
    const { result, exceptionDetails } = await browser.call("Runtime.evaluate", options)
    if (exceptionDetails) throw new Error(exceptionDetails.exception.description)
    return result.value
  }

  return {
    record,
    evaluate,
    run: (steps, ...args) => record(8, steps, ...args),

    // Opens a link as if from another site.
    async follow(url) {
      await load("about:blank")
      await load(url)
    },

    // Does what pasting a link to this page into its own tab does.
    paste: url => browser.call("Page.navigate", { url }),

    // Kills the browser with no warning, and starts it again on an empty tab.
    async crash() {
      await browser.kill()
      browser = await launch(profile, prelude)
    },

    async close() {
      await browser.close()
      server.close()
      await rm(profile, { recursive: true, force: true, maxRetries: 10 })
    },
  }
}
