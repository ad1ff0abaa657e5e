#!/usr/bin/env node
// Times a second tab on a block with ten minutes of carving. A page test's clock is simulated, so
// this drives the built site in Chromium. The limit is on the tab's own processor time, which a busy
// machine doesn't stretch, and the time by the clock is printed beside it.
import { setTimeout as sleep } from "node:timers/promises"
import { close, expect } from "./support/chromium.mjs"
import { openStudio } from "./support/studio.mjs"

const limitMs = 500
const firstSheet = ".hung canvas"

// 300 strokes of 120 short moves each, which leave the lower part of the block standing.
const carving = []
for (let stroke = 0; stroke < 300; stroke++) {
  const place = move => ({ x: 60 + 4 * move, y: 40 + stroke + (move % 2) })
  carving.push({ cut: ["wide", false, place(0)] })
  for (let move = 1; move <= 120; move++) carving.push({ drag: place(move) })
}

async function drag(tab, places) {
  const at = await tab.onBlock()
  const mouse = (type, place) => tab.mouse(type, at(...place))
  await mouse("mousePressed", places[0])
  for (const place of places.slice(1)) await mouse("mouseMoved", place)
  const liftedAt = performance.now()
  await mouse("mouseReleased", places.at(-1))
  return liftedAt
}

// `work` returns the time at which it ended.
async function expectChange(what, watcher, look, work) {
  await sleep(1000)
  const [before, busyBefore] = [await look(), await watcher.busyMs()]
  const endedAt = await work()
  while (await look() == before) await sleep(10)
  const [ms, busy] = [performance.now() - endedAt, await watcher.busyMs() - busyBefore]
  expect(busy < limitMs, `${what} takes the other tab ${busy | 0} ms, and shows in ${ms | 0} ms`)
}

const expectPrompt = (what, worker, watcher, places) =>
  expectChange(what, watcher, () => watcher.colorAt(places.at(-1)), () => drag(worker, places))

try {
  const first = await openStudio()
  await first.openBench(carving)
  const second = await openStudio()
  await second.untilPainted()
  await first.click("Stop at the lines")

  for (let stroke = 0; stroke < 10; stroke++) {
    const x = 60 + 50 * stroke
    await expectPrompt(`stroke ${stroke + 1}`, first, second, [[x, 450], [x, 500]])
  }

  // It's the same for every tool, in either direction, and with printed sheets on the line.
  await first.click("Ready to print")
  await expectPrompt("a pass of the roller", first, second, [[200, 380], [300, 380]])
  await first.click("Roll and pull the whole stack")
  await second.until(() => document.querySelector("[aria-current=step]").textContent == "indigo")
  await first.click("Hang it up")
  await expectPrompt("a guided stroke after printing", second, first, [[300, 585], [320, 585]])
  await first.click("Sweep")
  await expectPrompt("a sweep after printing", first, second, [[100, 560], [200, 560]])

  await first.click("Ready to print")
  await expectPrompt("a dab of the roller", first, second, [[200, 380]])
  await first.click("Pull sheet 1")
  await second.until(() => document.querySelector(".hint")?.textContent.includes("touch-up"))
  await expectChange("a touch-up", second, () => second.colorAt([20, 420], firstSheet), async () => {
    const clickedAt = performance.now()
    await first.click("Touch it up")
    return clickedAt
  })

  const reloaded = await openStudio()
  await reloaded.untilPainted()
  const [block, sheet] = [await reloaded.picture(), await reloaded.picture(firstSheet)]
  for (const tab of [first, second]) {
    expect(await tab.picture() == block, "a tab has the same block as a fresh load")
    expect(await tab.picture(firstSheet) == sheet, "a tab has the same touched-up sheet as a fresh load")
  }
} finally {
  await close()
}
