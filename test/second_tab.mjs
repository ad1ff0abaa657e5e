#!/usr/bin/env node
// Times a second tab on a block with ten minutes of carving. A page test's clock is simulated, so
// this drives the built site in Chromium. The limit is on the tab's own processor time, which a busy
// machine doesn't stretch, and the time by the clock is printed beside it.
import { setTimeout as sleep } from "node:timers/promises"
import { click, close, expect, isPainted, openTab } from "./support/chromium.mjs"

const limitMs = 500

// 300 strokes of 120 short moves each, which leave the lower part of the block standing.
const journal = ["transfer"]
for (let stroke = 0; stroke < 300; stroke++) {
  const place = move => ({ x: 60 + 4 * move, y: 40 + stroke + (move % 2) })
  journal.push({ cut: ["wide", false, place(0)] })
  for (let move = 1; move <= 120; move++) journal.push({ drag: place(move) })
}

async function drag(tab, places) {
  const box = await tab.run(() => document.querySelector("#block").getBoundingClientRect().toJSON())
  const mouse = (type, [x, y]) => tab.send("Input.dispatchMouseEvent", {
    type, button: "left", x: box.x + x * box.width / 600, y: box.y + y * box.width / 600,
  })

  await mouse("mousePressed", places[0])
  for (const place of places.slice(1)) await mouse("mouseMoved", place)
  const liftedAt = performance.now()
  await mouse("mouseReleased", places.at(-1))
  return liftedAt
}

// These run in a tab.
const picture = () => document.querySelector("#block").toDataURL()
const colorAt = ([x, y]) =>
  document.querySelector("#block").getContext("2d").getImageData(x, y, 1, 1).data.join()

async function expectPrompt(what, worker, watcher, places) {
  await sleep(1000)
  const end = places.at(-1)
  const [before, busyBefore] = [await watcher.run(colorAt, end), await watcher.busyMs()]
  const liftedAt = await drag(worker, places)
  while (await watcher.run(colorAt, end) == before) await sleep(10)
  const [ms, busy] = [performance.now() - liftedAt, await watcher.busyMs() - busyBefore]
  expect(busy < limitMs, `${what} takes the other tab ${busy | 0} ms, and shows in ${ms | 0} ms`)
}

try {
  const first = await openTab()
  await first.until(() => document.querySelector(".welcome") != null)
  await first.run(save => localStorage.setItem("rehearsal", save), JSON.stringify({ journal }))
  await first.load()
  await first.until(isPainted)
  const second = await openTab()
  await second.until(isPainted)
  await first.run(click, "Stop at the lines")

  for (let stroke = 0; stroke < 10; stroke++) {
    const x = 60 + 50 * stroke
    await expectPrompt(`stroke ${stroke + 1}`, first, second, [[x, 450], [x, 500]])
  }

  // It's the same for every tool, in either direction, and with printed sheets on the line.
  await first.run(click, "Ready to print")
  await expectPrompt("a pass of the roller", first, second, [[200, 380], [300, 380]])
  await first.run(click, "Roll and pull the whole stack")
  await second.until(() => document.querySelector("[aria-current=step]").textContent == "indigo")
  await first.run(click, "Hang it up")
  await expectPrompt("a guided stroke after printing", second, first, [[300, 585], [320, 585]])
  await first.run(click, "Sweep")
  await expectPrompt("a sweep after printing", first, second, [[100, 560], [200, 560]])

  const reloaded = await openTab()
  await reloaded.until(isPainted)
  const block = await reloaded.run(picture)
  for (const tab of [first, second]) {
    expect(await tab.run(picture) == block, "a tab has the same block as a fresh load")
  }
} finally {
  await close()
}
