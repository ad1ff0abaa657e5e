#!/usr/bin/env node
// The rest of a double tap on a button does nothing to whatever has come under the finger, however
// late a slow phone hears of it.
import { close, expect } from "./support/chromium.mjs"
import { dab, openPhone, tap } from "./support/phone.mjs"

const allCarved = Array.from({ length: 11 }, (_, row) =>
  [{ cut: ["sweep", false, { x: 0, y: 60 * row }] }, { drag: { x: 600, y: 60 * row } }]).flat()

// Each has the block's work so far, buttons to press beforehand, the button that's tapped first, and
// whatever then turns up under the finger.
const doubles = [
  [dab, [], "Pull sheet 1", [".turning"], ["#hang-up"], ["button", "Touch it up"], ["button", "Carve"],
    ["button", "Roll the whole block"], ["button", "Roll and pull the rest"], ["button", "indigo"],
    ["button", "Plan"], ["button", "Pictures"]],
  [dab, ["Pull sheet 1"], "Hang it up", ["#block"]],
  [[], ["Plan"], "Back to the bench", ["#block"]],
  [[], [], "Ready to print", ["button", "Roll and pull the whole stack"]],
  [dab, ["Pictures"], "Calavera", ["button", "Throw it away"]],
  // This block needs no ink, so the button that has just been tapped can pull the next sheet.
  [allCarved, ["Print"], "Pull sheet 1", ["button", "Pull sheet 2"]],
]

const state = async phone => [await phone.save(), await phone.texts(".fresh")].join()

try {
  const phone = await openPhone(390, 667)
  for (const [acts, labels, first, ...seconds] of doubles) {
    await phone.openBench(acts)
    for (const label of labels) await phone.click(label)
    await phone.runOn("button", first, it => it.scrollIntoView({ block: "center" }))
    await phone.rest()
    const [point, began] = [await phone.middleOf("button", first), Date.now()]
    const untapped = await phone.run(() => document.body.innerText)
    await phone.touch(tap(0, point), began)
    expect(await phone.run(() => document.body.innerText) != untapped, `a tap on "${first}" counts`)

    // By their own times, these all follow in one quick run of taps.
    for (const [index, second] of seconds.entries()) {
      const before = await state(phone)
      const isUnder = await phone.slideUnder(point, ...second)
      await phone.touch(tap(190 * (index + 1), point), began)
      const isRight = isUnder && await state(phone) == before
      expect(isRight, `the rest of it does nothing on ${second.at(-1)}`)
      if (!isRight) break
    }

    const [before, later] = [await state(phone), 190 * seconds.length + 600]
    await phone.touch(tap(later, point), began)
    expect(await state(phone) != before, "a tap there after a pause counts")
  }
} finally {
  await close()
}
