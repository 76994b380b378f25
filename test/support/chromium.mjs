// Opens the built page in Chromium, in real time, with support/ear.js listening to it.
import { spawn } from "node:child_process"
import { once } from "node:events"
import { mkdtempSync, readFileSync, rmSync } from "node:fs"
import { readFile } from "node:fs/promises"
import { createServer } from "node:http"
import { tmpdir } from "node:os"
import { extname, join } from "node:path"

const types = { ".html": "text/html", ".js": "text/javascript", ".css": "text/css" }
const ear = readFileSync(new URL("ear.js", import.meta.url), "utf8")

async function serve(request, response) {
  const path = request.url === "/" ? "/index.html" : request.url
  const folder = path === "/eardrum.js" ? import.meta.dirname : process.env.SITE
  const body = await readFile(join(folder, path)).catch(() => null)
  response.writeHead(body ? 200 : 404, { "content-type": types[extname(path)] ?? "text/plain" })
  response.end(body)
}

// Gives `use` a function that runs some code in a page of its own, and returns the code's result.
export async function withChromium(use) {
  const server = createServer(serve).listen(0, "127.0.0.1")
  await once(server, "listening")
  const profile = mkdtempSync(join(tmpdir(), "chimes-"))
  const chromium = spawn(
    process.env.CHROME_PATH ?? "chromium",
    ["--headless", "--no-sandbox", "--mute-audio", "--remote-debugging-pipe", `--user-data-dir=${profile}`],
    { stdio: ["ignore", "ignore", "ignore", "pipe", "pipe"], timeout: 180_000 },
  )

  const waiting = new Map()
  let lastId = 0, unread = ""
  chromium.stdio[4].setEncoding("utf8").on("data", data => {
    const messages = (unread + data).split("\0")
    unread = messages.pop()
    for (const message of messages.map(text => JSON.parse(text))) waiting.get(message.id)?.(message)
  })

  const exited = once(chromium, "exit")
  async function send(method, params, sessionId) {
    const reply = new Promise(resolve => waiting.set(++lastId, resolve))
    chromium.stdio[3].write(JSON.stringify({ id: lastId, method, params, sessionId }) + "\0")
    const { result, error } = await Promise.race([reply, exited.then(() => ({ error: "it ended" }))])
    if (error) throw new Error(`Chromium failed at ${method}: ${JSON.stringify(error)}`)
    return result
  }

  async function runInPage(code) {
    const { browserContextId } = await send("Target.createBrowserContext")
    const page = { url: "about:blank", browserContextId, width: 400, height: 200 }
    const { targetId } = await send("Target.createTarget", page)
    const { sessionId } = await send("Target.attachToTarget", { targetId, flatten: true })
    await send("Page.enable", {}, sessionId)
    await send("Page.addScriptToEvaluateOnNewDocument", { source: ear }, sessionId)
    await send("Page.navigate", { url: `http://127.0.0.1:${server.address().port}/` }, sessionId)
    const call = { expression: code, userGesture: true, awaitPromise: true, returnByValue: true }
    const { result, exceptionDetails } = await send("Runtime.evaluate", call, sessionId)
    await send("Target.disposeBrowserContext", { browserContextId })
    if (exceptionDetails) throw new Error(exceptionDetails.exception.description)
    return result.value
  }

  try {
    await use(runInPage)
  } finally {
    await send("Browser.close").catch(() => {})
    await exited
    server.close()
    rmSync(profile, { recursive: true, force: true, maxRetries: 10 })
  }
}
