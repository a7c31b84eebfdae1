// Serves the built site, and drives it in Chromium by the DevTools protocol. Page tests can't be
// used for timing, since their clock stands still while the page works.
import { spawn } from "node:child_process"
import { EventEmitter, once } from "node:events"
import { mkdtemp, readFile, rm } from "node:fs/promises"
import { createServer } from "node:http"
import { tmpdir } from "node:os"
import { extname, join } from "node:path"

const types = { ".html": "text/html", ".css": "text/css", ".js": "text/javascript" }

async function serve(folder) {
  const server = createServer(async (request, response) => {
    const path = new URL(request.url, "http://localhost").pathname.replace(/\/$/, "/index.html")
    const body = await readFile(join(folder, path)).catch(() => null)
    response.writeHead(body ? 200 : 404, { "content-type": types[extname(path)] ?? "text/plain" })
    response.end(body)
  })

  await once(server.listen(0, "127.0.0.1"), "listening")
  return server
}

// `command` sends one command, and waits for its result. `next` waits for an event, by its name.
function connect(browser) {
  const messages = new EventEmitter()
  let unread = "", lastId = 0
  browser.stdio[4].setEncoding("utf8").on("data", text => {
    const parts = (unread + text).split("\0")
    unread = parts.pop()
    for (const message of parts.map(JSON.parse)) messages.emit(`${message.id ?? message.method}`, message)
  })

  const next = name => once(messages, name, { signal: AbortSignal.timeout(90000) })
  async function command(method, params = {}, sessionId) {
    const id = ++lastId
    browser.stdio[3].write(JSON.stringify({ id, method, params, sessionId }) + "\0")
    const [reply] = await next(`${id}`)
    if (reply.error) throw new Error(`${method}: ${reply.error.message}`)
    return reply.result
  }

  return { command, next }
}

// Calls `use` with a desktop-sized tab, and then closes everything.
export async function withTab(use) {
  const server = await serve(process.env.SITE)
  const profile = await mkdtemp(join(tmpdir(), "curtain-"))
  const flags = ["--headless", "--remote-debugging-pipe", `--user-data-dir=${profile}`]

  // This is the setting that stet's own page tests go by.
  if (process.env.STET_NO_BROWSER_SANDBOX === "1") flags.push("--no-sandbox")
  const browser = spawn(process.env.CHROME_PATH ?? "chromium", flags, {
    stdio: ["ignore", "ignore", "ignore", "pipe", "pipe"],
  })

  const closed = once(browser, "close"), { command, next } = connect(browser)
  try {
    const { targetId } = await command("Target.createTarget", { url: "about:blank" })
    const { sessionId } = await command("Target.attachToTarget", { targetId, flatten: true })
    const send = (method, params) => command(method, params, sessionId)

    // Runs a function in the page.
    async function run(code, ...values) {
      const { result, exceptionDetails } = await send("Runtime.evaluate", {
        expression: `(${code})(...${JSON.stringify(values)})`,
        awaitPromise: true,
        returnByValue: true,
      })

      if (exceptionDetails) throw new Error(result.description)
      return result.value
    }

    // Loads the page afresh. With the same query, only the fragment would change.
    let visits = 0
    async function open(fragment) {
      const url = `http://127.0.0.1:${server.address().port}/?visit=${++visits}#${fragment}`
      await Promise.all([next("Page.loadEventFired"), send("Page.navigate", { url })])
    }

    await send("Page.enable")
    await send("Emulation.setDeviceMetricsOverride", {
      width: 1280,
      height: 900,
      deviceScaleFactor: 1,
      mobile: false,
    })

    await use({ send, run, open })
  } finally {
    browser.kill()
    await closed
    server.close()
    await rm(profile, { recursive: true, maxRetries: 5 })
  }
}
