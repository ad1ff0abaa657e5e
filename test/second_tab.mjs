#!/usr/bin/env node
// Times a second tab on a block with ten minutes of carving. A page test's clock is simulated, so
// this drives the built site in Chromium. The limit is on the tab's own processor time, which a busy
// machine doesn't stretch, and the time by the clock is printed beside it.
import { spawn } from "node:child_process"
import { once } from "node:events"
import { mkdtempSync, readFileSync, rmSync } from "node:fs"
import { createServer } from "node:http"
import { tmpdir } from "node:os"
import { extname, join } from "node:path"
import { setTimeout as sleep } from "node:timers/promises"

const limitMs = 500

// 300 strokes of 120 short moves each, which leave the lower part of the block standing.
const journal = ["transfer"]
for (let stroke = 0; stroke < 300; stroke++) {
  const place = move => ({ x: 60 + 4 * move, y: 40 + stroke + (move % 2) })
  journal.push({ cut: ["wide", false, place(0)] })
  for (let move = 1; move <= 120; move++) journal.push({ drag: place(move) })
}

const types = { ".html": "text/html", ".js": "text/javascript", ".css": "text/css" }
const server = createServer((request, response) => {
  const file = request.url == "/" ? "index.html" : request.url
  try {
    const body = readFileSync(join(process.env.SITE, file))
    response.writeHead(200, { "content-type": types[extname(file)] ?? "image/svg+xml" }).end(body)
  } catch {
    response.writeHead(404).end()
  }
}).listen(0, "127.0.0.1")
await once(server, "listening")

const profile = mkdtempSync(join(tmpdir(), "second-tab-"))
const chromium = spawn(
  process.env.CHROME_PATH ?? "chromium",
  ["--headless", "--no-sandbox", "--remote-debugging-pipe", `--user-data-dir=${profile}`],
  { stdio: ["ignore", "ignore", "ignore", "pipe", "pipe"], timeout: 240_000 },
)

const waiting = new Map()
let lastId = 0, unread = ""
chromium.stdio[4].setEncoding("utf8").on("data", text => {
  const messages = (unread + text).split("\0")
  unread = messages.pop()
  for (const message of messages.map(it => JSON.parse(it))) waiting.get(message.id)?.(message)
})
const ended = once(chromium, "exit")
ended.then(() => waiting.forEach(answer => answer({ error: "Chromium has ended" })))

async function send(method, params = {}, sessionId) {
  if (!chromium.stdio[3].writable) throw new Error("Chromium has ended")
  const id = ++lastId
  chromium.stdio[3].write(JSON.stringify({ id, method, params, sessionId }) + "\0")
  const { result, error } = await new Promise(answer => waiting.set(id, answer))
  if (error || result.exceptionDetails) throw new Error(JSON.stringify(error ?? result))
  return result
}

// Each tab has its own window, so that both are showing.
async function openTab() {
  const window = { url: "about:blank", newWindow: true, width: 1280, height: 900 }
  const { targetId } = await send("Target.createTarget", window)
  const { sessionId } = await send("Target.attachToTarget", { targetId, flatten: true })
  const tab = {
    send: (method, params) => send(method, params, sessionId),
    async run(code, ...values) {
      const expression = `(${code})(...${JSON.stringify(values)})`
      const options = { expression, awaitPromise: true, returnByValue: true }
      return (await tab.send("Runtime.evaluate", options)).result.value
    },
    async until(code, ...values) {
      while (!(await tab.run(code, ...values))) await sleep(10)
    },
    async busyMs() {
      const { metrics } = await tab.send("Performance.getMetrics")
      return 1000 * metrics.find(it => it.name == "TaskDuration").value
    },
    load: () => tab.send("Page.navigate", { url: `http://127.0.0.1:${server.address().port}/` }),
  }

  await tab.send("Performance.enable", { timeDomain: "threadTicks" })
  await tab.load()
  return tab
}

async function drag(tab, places) {
  const box = await tab.run(() => document.querySelector("#block").getBoundingClientRect().toJSON())
  const mouse = (type, [x, y]) => tab.send("Input.dispatchMouseEvent", {
    type, button: "left", x: box.x + x * box.width / 600, y: box.y + y * box.width / 600,
  })

  await mouse("mousePressed", places[0])
  for (const place of places.slice(1)) await mouse("mouseMoved", place)
  const liftedAt = performance.now()
  await mouse("mouseReleased", places.at(-1))
  return liftedAt
}

// These run in a tab.
const isPainted = () =>
  document.querySelector("#block")?.getContext("2d").getImageData(0, 0, 1, 1).data[3] == 255
const picture = () => document.querySelector("#block").toDataURL()
const click = label =>
  [...document.querySelectorAll("button, label")].find(it => it.textContent.includes(label)).click()
const colorAt = ([x, y]) =>
  document.querySelector("#block").getContext("2d").getImageData(x, y, 1, 1).data.join()

function expect(isRight, what) {
  console.log(`${isRight ? "ok" : "FAILED"}: ${what}`)
  if (!isRight) process.exitCode = 1
}

async function expectPrompt(what, worker, watcher, places) {
  await sleep(1000)
  const end = places.at(-1)
  const [before, busyBefore] = [await watcher.run(colorAt, end), await watcher.busyMs()]
  const liftedAt = await drag(worker, places)
  while (await watcher.run(colorAt, end) == before) await sleep(10)
  const [ms, busy] = [performance.now() - liftedAt, await watcher.busyMs() - busyBefore]
  expect(busy < limitMs, `${what} takes the other tab ${busy | 0} ms, and shows in ${ms | 0} ms`)
}

try {
  const first = await openTab()
  await first.until(() => document.querySelector(".welcome") != null)
  await first.run(save => localStorage.setItem("rehearsal", save), JSON.stringify({ journal }))
  await first.load()
  await first.until(isPainted)
  const second = await openTab()
  await second.until(isPainted)
  await first.run(click, "Stop at the lines")

  for (let stroke = 0; stroke < 10; stroke++) {
    const x = 60 + 50 * stroke
    await expectPrompt(`stroke ${stroke + 1}`, first, second, [[x, 450], [x, 500]])
  }

  // It's the same for every tool, in either direction, and with printed sheets on the line.
  await first.run(click, "Ready to print")
  await expectPrompt("a pass of the roller", first, second, [[200, 380], [300, 380]])
  await first.run(click, "Roll and pull the whole stack")
  await second.until(() => document.querySelector("[aria-current=step]").textContent == "indigo")
  await first.run(click, "Hang it up")
  await expectPrompt("a guided stroke after printing", second, first, [[300, 585], [320, 585]])
  await first.run(click, "Sweep")
  await expectPrompt("a sweep after printing", first, second, [[100, 560], [200, 560]])

  const reloaded = await openTab()
  await reloaded.until(isPainted)
  const block = await reloaded.run(picture)
  for (const tab of [first, second]) {
    expect(await tab.run(picture) == block, "a tab has the same block as a fresh load")
  }
} finally {
  chromium.kill()
  await ended
  server.close()
  rmSync(profile, { recursive: true, force: true, maxRetries: 10 })
}
