// Serves the built site, and drives it in Chromium, for the scripts in test/.
import { spawn } from "node:child_process"
import { once } from "node:events"
import { mkdtempSync, readFileSync } from "node:fs"
import { rm } from "node:fs/promises"
import { createServer } from "node:http"
import { tmpdir } from "node:os"
import { basename, extname, join } from "node:path"
import { setTimeout as sleep } from "node:timers/promises"

const types = { ".html": "text/html", ".js": "text/javascript", ".css": "text/css" }
const server = createServer((request, response) => {
  const file = request.url == "/" ? "index.html" : request.url
  try {
    const body = readFileSync(join(process.env.SITE, file))
    response.writeHead(200, { "content-type": types[extname(file)] ?? "image/svg+xml" }).end(body)
  } catch {
    response.writeHead(404).end()
  }
}).listen(0, "127.0.0.1")
await once(server, "listening")

const profile = mkdtempSync(join(tmpdir(), `${basename(process.argv[1], ".mjs")}-`))
const chromium = spawn(
  process.env.CHROME_PATH ?? "chromium",
  ["--headless", "--no-sandbox", "--remote-debugging-pipe", `--user-data-dir=${profile}`],
  { stdio: ["ignore", "ignore", "ignore", "pipe", "pipe"], timeout: 240_000 },
)

const waiting = new Map()
let lastId = 0, unread = ""
chromium.stdio[4].setEncoding("utf8").on("data", text => {
  const messages = (unread + text).split("\0")
  unread = messages.pop()
  for (const message of messages.map(it => JSON.parse(it))) waiting.get(message.id)?.(message)
})
const ended = once(chromium, "exit")
ended.then(() => waiting.forEach(answer => answer({ error: "Chromium has ended" })))

async function send(method, params = {}, sessionId) {
  if (!chromium.stdio[3].writable) throw new Error("Chromium has ended")
  const id = ++lastId
  chromium.stdio[3].write(JSON.stringify({ id, method, params, sessionId }) + "\0")
  const { result, error } = await new Promise(answer => waiting.set(id, answer))
  if (error || result.exceptionDetails) throw new Error(JSON.stringify(error ?? result))
  return result
}

// Each tab has its own window, so that both are showing.
export async function openTab() {
  const window = { url: "about:blank", newWindow: true, width: 1280, height: 900 }
  const { targetId } = await send("Target.createTarget", window)
  const { sessionId } = await send("Target.attachToTarget", { targetId, flatten: true })
  const tab = {
    send: (method, params) => send(method, params, sessionId),
    async run(code, ...values) {
      const expression = `(${code})(...${JSON.stringify(values)})`
      const options = { expression, awaitPromise: true, returnByValue: true }
      return (await tab.send("Runtime.evaluate", options)).result.value
    },
    async until(code, ...values) {
      while (!(await tab.run(code, ...values))) await sleep(10)
    },
    async busyMs() {
      const { metrics } = await tab.send("Performance.getMetrics")
      return 1000 * metrics.find(it => it.name == "TaskDuration").value
    },
    load: () => tab.send("Page.navigate", { url: `http://127.0.0.1:${server.address().port}/` }),
  }

  await tab.send("Performance.enable", { timeDomain: "threadTicks" })
  await tab.load()
  return tab
}

export async function close() {
  chromium.kill()
  await ended
  server.close()

  // Chromium's helpers may still be writing there. Unlike rmSync, this looks for new files each try.
  await rm(profile, { recursive: true, force: true, maxRetries: 10 })
}

export function expect(isRight, what) {
  console.log(`${isRight ? "ok" : "FAILED"}: ${what}`)
  if (!isRight) process.exitCode = 1
}
