// Serves the built site on the loopback address, and drives a headless Chromium over a pipe.
import { spawn } from "node:child_process"
import { once } from "node:events"
import { mkdtemp, readFile, rm } from "node:fs/promises"
import { createServer } from "node:http"
import { tmpdir } from "node:os"
import { join } from "node:path"

async function serve(site) {
  const server = createServer(async (request, response) => {
    const { pathname } = new URL(request.url, "http://localhost")
    const file = join(site, pathname === "/" ? "index.html" : pathname)
    const body = await readFile(file).catch(() => "")
    const type = pathname.endsWith(".js") ? "text/javascript" : "text/html"
    response.writeHead(body ? 200 : 404, { "content-type": type }).end(body)
  })
  await once(server.listen(0, "127.0.0.1"), "listening")
  return server
}

// Each message of the DevTools protocol is JSON, and ends with a zero byte.
function connect(browser) {
  const waiting = new Map()
  let unread = ""
  let lastId = 0
  browser.stdio[4].setEncoding("utf8").on("data", chunk => {
    const messages = (unread + chunk).split("\0")
    unread = messages.pop()
    for (const reply of messages.map(text => JSON.parse(text))) waiting.get(reply.id)?.(reply)
  })
  browser.on("exit", () => {
    for (const answer of waiting.values()) answer({ error: { message: "Chromium quit" } })
  })

  return async (method, params, sessionId) => {
    const id = ++lastId
    browser.stdio[3].write(JSON.stringify({ id, method, params, sessionId }) + "\0")
    const { result, error } = await new Promise(answer => waiting.set(id, answer))
    waiting.delete(id)
    if (error) throw new Error(`${method}: ${error.message}`)
    return result
  }
}

export async function startChromium(site) {
  const server = await serve(site)
  const profile = await mkdtemp(join(tmpdir(), "gale-"))
  const flags = ["--headless", "--remote-debugging-pipe", "--disable-background-networking"]
  flags.push(`--user-data-dir=${profile}`)

  // Root can't have Chromium's own sandbox.
  if (process.getuid?.() === 0) flags.push("--no-sandbox")
  const browser = spawn(process.env.CHROME_PATH ?? "chromium", flags, {
    stdio: ["ignore", "ignore", "ignore", "pipe", "pipe"],
  })
  const send = connect(browser)

  return {
    // Runs `prepare` in a new tab before the page's own script. It gives a function that evaluates
    // an expression there.
    async open(address, prepare) {
      const { targetId } = await send("Target.createTarget", { url: "about:blank" })
      const { sessionId } = await send("Target.attachToTarget", { targetId, flatten: true })
      await send("Page.enable", {}, sessionId)
      await send("Page.addScriptToEvaluateOnNewDocument", { source: prepare }, sessionId)
      const url = `http://127.0.0.1:${server.address().port}${address}`
      await send("Page.navigate", { url }, sessionId)
      return async expression => {
        const options = { expression, awaitPromise: true, returnByValue: true }
        const { result, exceptionDetails } = await send("Runtime.evaluate", options, sessionId)
        if (exceptionDetails) throw new Error(result.description)
        return result.value
      }
    },

    async close() {
      server.close()
      await Promise.all([once(browser, "close"), send("Browser.close")])
      await rm(profile, { recursive: true, maxRetries: 5 })
    },
  }
}
