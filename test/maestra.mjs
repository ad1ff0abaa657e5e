#!/usr/bin/env node
// Times the maestra on the pictures that give her the most work, while a second tab follows her. A
// page test's clock is simulated, so this drives the built site in Chromium.
import { setTimeout as sleep } from "node:timers/promises"
import { close, expect } from "./support/chromium.mjs"
import { openStudio } from "./support/studio.mjs"

const limitMs = 30_000

// Each has a size, and a gray for every pixel.
const pictures = {
  // As many areas as there can be.
  "tiles.png": [600, 600, (x, y) => 255 * (((x / 6 | 0) + (y / 6 | 0)) % 2)],
  // Thin areas that cross the whole block.
  "slivers.png": [600, 600, (x, y) => 255 * (((x + y) / 5 | 0) % 2)],
  "photo.jpg": [4000, 3000, (x, y) =>
    160 + 120 * Math.sin(x / 19 + 3 * Math.sin(y / 83)) * Math.sin(y / 23) + (x * y) % 61 - 30],
}

// These run in a tab.
async function choose(name, width, height, source) {
  const [grayAt, image] = [eval(source), new ImageData(width, height)]
  for (let at = 0; at < width * height; at++) {
    image.data.fill(grayAt(at % width, at / width | 0), 4 * at, 4 * at + 3)[4 * at + 3] = 255
  }

  const canvas = new OffscreenCanvas(width, height)
  canvas.getContext("2d").putImageData(image, 0, 0)
  const type = name.endsWith(".jpg") ? "image/jpeg" : "image/png"
  const [chosen, input] = [new DataTransfer(), document.querySelector("input[type=file]")]
  chosen.items.add(new File([await canvas.convertToBlob({ type })], name, { type }))
  input.files = chosen.files
  input.dispatchEvent(new Event("change", { bubbles: true }))
}

const shows = text => document.body?.textContent.includes(text)

async function press(tab, label) {
  await tab.until(shows, label)
  await tab.click(label)
}

async function timed(work) {
  const start = performance.now()
  await work()
  return Math.round(performance.now() - start)
}

try {
  const [tab, second] = [await openStudio(), await openStudio()]
  for (const [name, [width, height, grayAt]] of Object.entries(pictures)) {
    await tab.until(shows, "Choose my picture")
    await tab.run(choose, name, width, height, `${grayAt}`)
    await press(tab, "Start this block")
    if (name != "tiles.png") await press(tab, "Throw it away")
    await press(tab, "Flip the tracing")
    await sleep(600)
    await press(tab, "Rub it down")
    await tab.untilPainted()

    const ms = await timed(async () => {
      await press(tab, "Let the maestra cut the rest")
      for (const each of [tab, second]) await each.until(shows, "Nothing left to cut")
    })

    await sleep(500)
    const strokes = (await tab.journal()).filter(act => act.cut).length
    expect(ms < limitMs, `${name} takes the maestra ${ms} ms, for ${strokes} strokes`)
    const reloadMs = await timed(() => tab.reload())
    expect(await tab.run(shows, "Nothing left to cut"), `a reload has them all, in ${reloadMs} ms`)
    await press(tab, "Pictures")
  }
} finally {
  await close()
}
