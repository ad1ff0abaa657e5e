#!/usr/bin/env node
// Times a second tab on a block with ten minutes of carving. A page test's clock is simulated, so
// this drives the built site in Chromium. The limit is on the tab's own processor time, which a busy
// machine doesn't stretch, and the time by the clock is printed beside it.
import { setTimeout as sleep } from "node:timers/promises"
import { click, close, expect, isPainted, openTab } from "./support/chromium.mjs"

const limitMs = 500

// 300 strokes of 120 short moves each, which leave the lower part of the block standing.
const journal = ["transfer"]
for (let stroke = 0; stroke < 300; stroke++) {
  const place = move => ({ x: 60 + 4 * move, y: 40 + stroke + (move % 2) })
  journal.push({ cut: ["wide", false, place(0)] })
  for (let move = 1; move <= 120; move++) journal.push({ drag: place(move) })
}

async function drag(tab, places) {
  const box = await tab.run(() => document.querySelector("#block").getBoundingClientRect().toJSON())
  const mouse = (type, [x, y]) => tab.send("Input.dispatchMouseEvent", {
    type, button: "left", x: box.x + x * box.width / 600, y: box.y + y * box.width / 600,
  })

  await mouse("mousePressed", places[0])
  for (const place of places.slice(1)) await mouse("mouseMoved", place)
  const liftedAt = performance.now()
  await mouse("mouseReleased", places.at(-1))
  return liftedAt
}

// These run in a tab.
const picture = () => document.querySelector("#block").toDataURL()
const colorAt = ([x, y]) =>
  document.querySelector("#block").getContext("2d").getImageData(x, y, 1, 1).data.join()
const firstSheet = () => document.querySelector(".hung canvas").toDataURL()
const sheetColorAt = ([x, y]) =>
  document.querySelector(".hung canvas").getContext("2d").getImageData(x, y, 1, 1).data.join()

// `work` returns the time at which it ended.
async function expectChange(what, watcher, look, work) {
  await sleep(1000)
  const [before, busyBefore] = [await look(), await watcher.busyMs()]
  const endedAt = await work()
  while (await look() == before) await sleep(10)
  const [ms, busy] = [performance.now() - endedAt, await watcher.busyMs() - busyBefore]
  expect(busy < limitMs, `${what} takes the other tab ${busy | 0} ms, and shows in ${ms | 0} ms`)
}

const expectPrompt = (what, worker, watcher, places) =>
  expectChange(what, watcher, () => watcher.run(colorAt, places.at(-1)), () => drag(worker, places))

try {
  const first = await openTab()
  await first.until(() => document.querySelector(".welcome") != null)
  await first.run(save => localStorage.setItem("rehearsal", save), JSON.stringify({ journal }))
  await first.load()
  await first.until(isPainted)
  const second = await openTab()
  await second.until(isPainted)
  await first.run(click, "Stop at the lines")

  for (let stroke = 0; stroke < 10; stroke++) {
    const x = 60 + 50 * stroke
    await expectPrompt(`stroke ${stroke + 1}`, first, second, [[x, 450], [x, 500]])
  }

  // It's the same for every tool, in either direction, and with printed sheets on the line.
  await first.run(click, "Ready to print")
  await expectPrompt("a pass of the roller", first, second, [[200, 380], [300, 380]])
  await first.run(click, "Roll and pull the whole stack")
  await second.until(() => document.querySelector("[aria-current=step]").textContent == "indigo")
  await first.run(click, "Hang it up")
  await expectPrompt("a guided stroke after printing", second, first, [[300, 585], [320, 585]])
  await first.run(click, "Sweep")
  await expectPrompt("a sweep after printing", first, second, [[100, 560], [200, 560]])

  await first.run(click, "Ready to print")
  await expectPrompt("a dab of the roller", first, second, [[200, 380]])
  await first.run(click, "Pull sheet 1")
  await second.until(() => document.querySelector(".hint")?.textContent.includes("touch-up"))
  await expectChange("a touch-up", second, () => second.run(sheetColorAt, [20, 420]), async () => {
    const clickedAt = performance.now()
    await first.run(click, "Touch it up")
    return clickedAt
  })

  const reloaded = await openTab()
  await reloaded.until(isPainted)
  const [block, sheet] = [await reloaded.run(picture), await reloaded.run(firstSheet)]
  for (const tab of [first, second]) {
    expect(await tab.run(picture) == block, "a tab has the same block as a fresh load")
    expect(await tab.run(firstSheet) == sheet, "a tab has the same touched-up sheet as a fresh load")
  }
} finally {
  await close()
}
