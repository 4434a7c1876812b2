// Serves the built site and opens it in a headless Chromium, whose clock and workers are real.
import { spawn } from "node:child_process"
import { EventEmitter, once } from "node:events"
import fs from "node:fs"
import http from "node:http"
import os from "node:os"
import path from "node:path"
import { setTimeout as sleep } from "node:timers/promises"

const content_types = { ".html": "text/html", ".js": "text/javascript", ".svg": "image/svg+xml" }

async function serve(site) {
  const server = http.createServer((request, response) => {
    const file = path.join(site, request.url === "/" ? "index.html" : request.url)
    fs.readFile(file, (error, body) => {
      response.writeHead(error ? 404 : 200, { "content-type": content_types[path.extname(file)] ?? "text/plain" })
      response.end(body)
    })
  })

  await once(server.listen(0, "127.0.0.1"), "listening")
  return server
}

// Speaks the DevTools protocol. Each answer is emitted under its call's id, and each event by name.
function connect(chromium) {
  const heard = new EventEmitter()
  let unread = ""
  chromium.stdio[4].on("data", data => {
    const texts = (unread + data).split("\0")
    unread = texts.pop()
    for (const message of texts.map(text => JSON.parse(text))) heard.emit(message.method ?? `${message.id}`, message)
  })

  let calls = 0
  const next = name => once(heard, name, { signal: AbortSignal.timeout(60_000) })
  async function call(method, params, sessionId) {
    const id = ++calls
    chromium.stdio[3].write(JSON.stringify({ id, method, params, sessionId }) + "\0")
    const [{ error, result }] = await next(`${id}`)
    if (error) throw new Error(`${method}: ${error.message}`)
    return result
  }

  return { call, next }
}

// Calls `play` with a tab of 1280 by 800, and closes everything afterward.
export async function with_tab(site, play) {
  const server = await serve(site)
  const profile = fs.mkdtempSync(path.join(os.tmpdir(), "soap-words-"))
  const chromium = spawn(
    process.env.CHROME_PATH ?? "chromium",
    ["--headless", "--no-sandbox", "--remote-debugging-pipe", `--user-data-dir=${profile}`],
    { stdio: ["ignore", "ignore", "ignore", "pipe", "pipe"] },
  )

  const { call, next } = connect(chromium)
  try {
    const { targetId } = await call("Target.createTarget", { url: "about:blank" })
    const { sessionId } = await call("Target.attachToTarget", { targetId, flatten: true })
    const send = (method, params) => call(method, params, sessionId)
    await send("Emulation.setDeviceMetricsOverride", { width: 1280, height: 800, deviceScaleFactor: 1, mobile: false })
    await send("Page.setDownloadBehavior", { behavior: "allow", downloadPath: profile })
    await send("Page.enable")
    const origin = `http://127.0.0.1:${server.address().port}`
    const visit = address => Promise.all([next("Page.loadEventFired"), send("Page.navigate", { url: origin + address })])
    await play(tab_of(send, visit, profile))
  } finally {
    call("Browser.close").catch(() => chromium.kill())
    await once(chromium, "exit")
    server.close()
    fs.rmSync(profile, { recursive: true, force: true, maxRetries: 10 })
  }
}

function tab_of(send, visit, downloads) {
  const tab = {
    // Calls a function in the page.
    async run(code, ...values) {
      const expression = `(${code})(...${JSON.stringify(values)})`
      const reply = await send("Runtime.evaluate", { expression, awaitPromise: true, returnByValue: true })
      if (reply.exceptionDetails) throw new Error(reply.exceptionDetails.exception.description)
      return reply.result.value
    },

    // Loads the page with nothing but this in its storage.
    async load(stored) {
      await visit("/icon.svg")
      await tab.run(stored => { localStorage.clear(); Object.assign(localStorage, stored) }, stored)
      await visit("/")
    },

    // Returns whether this file has been downloaded, and removes it.
    take_download(name) {
      if (!fs.existsSync(path.join(downloads, name))) return false
      fs.rmSync(path.join(downloads, name))
      return true
    },
  }

  return tab
}

// How many seconds it takes for the condition to hold.
export async function seconds_until(condition) {
  const start = performance.now()
  while (!await condition()) {
    if (performance.now() - start > 90_000) throw new Error(`gave up waiting for ${condition}`)
    await sleep(25)
  }

  return (performance.now() - start) / 1000
}
