// Serves the built site on the loopback address, and opens it in a headless Chromium.
import { spawn, spawnSync } from "node:child_process"
import { once } from "node:events"
import { mkdtemp, readFile, rm } from "node:fs/promises"
import { createServer } from "node:http"
import { tmpdir } from "node:os"
import { extname, join } from "node:path"

const types = { ".html": "text/html", ".js": "text/javascript", ".css": "text/css" }

async function serve(site) {
  const server = createServer(async (request, response) => {
    const [path] = request.url.split("?")
    const file = join(site, path === "/" ? "index.html" : path)
    const body = await readFile(file).catch(() => null)
    response.writeHead(body ? 200 : 404, { "content-type": types[extname(file)] ?? "text/plain" })
    response.end(body)
  })
  await once(server.listen(0, "127.0.0.1"), "listening")
  return server
}

function findChromium() {
  const { CHROME, CHROME_PATH } = process.env
  const found = [CHROME, CHROME_PATH, "chromium", "chromium-browser", "google-chrome"]
    .find(name => name && spawnSync(name, ["--version"]).status === 0)
  if (!found) throw new Error("Chromium isn't on PATH, or at CHROME or CHROME_PATH")
  return found
}

// Chromium's debugging protocol is JSON over two pipes, with a zero byte after each message.
function connect(child) {
  const waiting = new Map()
  let count = 0, unread = ""
  child.stdio[4].setEncoding("utf8").on("data", chunk => {
    const messages = chunk.split("\0")
    messages[0] = unread + messages[0]
    unread = messages.pop()
    for (const { id, result, error } of messages.map(message => JSON.parse(message))) {
      if (error) waiting.get(id)?.reject(new Error(error.message))
      else waiting.get(id)?.resolve(result)
    }
  })
  child.on("exit", () => waiting.forEach(call => call.reject(new Error("Chromium has exited"))))

  return (method, params, sessionId) => new Promise((resolve, reject) => {
    waiting.set(++count, { resolve, reject })
    child.stdio[3].write(JSON.stringify({ id: count, method, params, sessionId }) + "\0")
  })
}

export async function launch(site) {
  const program = findChromium()
  const server = await serve(site)
  const profile = await mkdtemp(join(tmpdir(), "return-slot-"))
  const flags = ["--headless", "--remote-debugging-pipe", `--user-data-dir=${profile}`]

  // This is the setting that Stet's own page tests go by, where Chromium can't have a sandbox.
  if (process.env.STET_NO_BROWSER_SANDBOX === "1") flags.push("--no-sandbox")
  const child = spawn(program, flags, { stdio: ["ignore", "ignore", "ignore", "pipe", "pipe"] })
  const exited = once(child, "exit")
  const send = connect(child)

  // Opens the page in a new tab, having run `prepare` in it. What's returned runs code in that tab.
  async function open(prepare) {
    const { targetId } = await send("Target.createTarget", { url: "about:blank" })
    const { sessionId } = await send("Target.attachToTarget", { targetId, flatten: true })
    await send("Page.enable", {}, sessionId)
    await send("Page.addScriptToEvaluateOnNewDocument", { source: `(${prepare})()` }, sessionId)
    await send("Page.navigate", { url: `http://127.0.0.1:${server.address().port}/` }, sessionId)

    return async expression => {
      const params = { expression, awaitPromise: true, returnByValue: true }
      const { result, exceptionDetails } = await send("Runtime.evaluate", params, sessionId)
      if (exceptionDetails) throw new Error(result.description)
      return result.value
    }
  }

  async function close() {
    send("Browser.close").catch(() => {})
    await exited
    server.close()
    await rm(profile, { recursive: true, force: true, maxRetries: 5 })
  }

  return { open, close }
}
