#!/usr/bin/env node
// A busy page gets many of a pointer's positions in one event, and a tool has to follow them all.
import { click, close, expect } from "./support/chromium.mjs"
import { openPhone } from "./support/phone.mjs"

const circle = Array.from({ length: 61 }, (_, step) =>
  [162 + 69 * Math.cos(step * Math.PI / 30), 156 + 69 * Math.sin(step * Math.PI / 30)])

const picture = () => document.querySelector("#block").toDataURL()

// The finger takes a second, in even moves.
async function drag(phone, path, isStalled) {
  const at = await phone.onBlock()
  if (isStalled) await phone.stall(700)
  const steps = path.map((position, index) =>
    [1000 * index / (path.length - 1), index == 0 ? "touchStart" : "touchMove", [at(...position)]])
  await phone.touch([...steps, [1000, "touchEnd"]])
}

try {
  const phone = await openPhone(390, 800)
  for (const isStalled of [false, true]) {
    await phone.openMaguey()
    for (const label of ["Small U", "Stop at the lines"]) await phone.run(click, label)
    await phone.run(() => scrollTo(0, 0))
    await phone.slow(6)
    await drag(phone, circle, isStalled)
    const [block, lost] = [await phone.run(picture), (await phone.texts(".lost, .hint")).join("")]
    const count = (await phone.journal()).length - 1
    expect(count > 8 && lost == "", `a circle of ${count} places in the sun loses nothing ${lost}`)
    await phone.reload()
    expect(await phone.run(picture) == block, "the block is the same after a reload")
  }
} finally {
  await close()
}
