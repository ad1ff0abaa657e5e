#!/usr/bin/env node
// The rest of a double tap on a button does nothing, however late a slow phone hears of it.
import { setTimeout as sleep } from "node:timers/promises"
import { close, expect } from "./support/chromium.mjs"
import { openPhone, tap } from "./support/phone.mjs"

const dab = [{ roll: { x: 120, y: 300 } }]
const isOut = async phone => (await phone.texts(".fresh button")).join() == "Hang it up,Touch it up"

const allCarved = Array.from({ length: 11 }, (_, row) =>
  [{ cut: ["sweep", false, { x: 0, y: 60 * row }] }, { drag: { x: 600, y: 60 * row } }]).flat()

// Each has the block's work so far, buttons to press beforehand, the button that's tapped first, and
// whatever then turns up under the finger.
const doubles = [
  [dab, [], "Pull sheet 1", [".turning"], ["#hang-up"], ["button", "Touch it up"], ["button", "Carve"],
    ["button", "Roll the whole block"], ["button", "Roll and pull the rest"], ["button", "indigo"],
    ["button", "Plan"], ["button", "Pictures"]],
  [dab, ["Pull sheet 1"], "Hang it up", ["#block"]],
  [[], ["Plan"], "Back to the bench", ["#block"]],
  [[], [], "Ready to print", ["button", "Roll and pull the whole stack"]],
  [dab, ["Pictures"], "Calavera", ["button", "Throw it away"]],
  // This block needs no ink, so the button that has just been tapped can pull the next sheet.
  [allCarved, ["Print"], "Pull sheet 1", ["button", "Pull sheet 2"]],
]

const state = async phone => [await phone.save(), await phone.texts(".fresh")].join()

// This runs in a tab.
function slideUnder(target, point) {
  const moved = target.closest("dialog") ?? document.querySelector("#studio")
  document.body.style.overflow = "clip"
  document.documentElement.style.overflow = "hidden"
  moved.style.translate = ""
  const box = target.getBoundingClientRect()
  moved.style.translate = `${point.x - box.x - box.width / 2}px ${point.y - box.y - box.height / 2}px`
  return target.contains(document.elementFromPoint(point.x, point.y))
}

try {
  const phone = await openPhone(390, 667)
  for (const isStalled of [false, true]) {
    await phone.openBench(dab)
    await phone.run(() => scrollTo(0, document.body.scrollHeight))
    await phone.rest()
    await phone.slow(6)
    const point = await phone.middleOf("button", "Pull sheet 1")
    if (isStalled) await phone.stall(1000)
    await phone.touch([...tap(0, point), ...tap(190, point)])
    await sleep(2000)
    const isKept = await isOut(phone) && (await phone.texts(".lost")).join("") == ""
    expect(isKept, `a double tap on "Pull sheet 1" leaves the print out${isStalled ? ", after a stall" : ""}`)
    if (!isKept) continue
    await phone.touch(tap(0, await phone.middleOf("#hang-up")))
    expect((await phone.texts(".fresh")).length == 0, "a later tap hangs it up")
  }

  for (const [acts, labels, first, ...seconds] of doubles) {
    await phone.openBench(acts)
    for (const label of labels) await phone.click(label)
    await phone.runOn("button", first, it => it.scrollIntoView({ block: "center" }))
    await phone.rest()
    const [point, began] = [await phone.middleOf("button", first), Date.now()]
    const untapped = await phone.run(() => document.body.innerText)
    await phone.touch(tap(0, point), began)
    expect(await phone.run(() => document.body.innerText) != untapped, `a tap on "${first}" counts`)

    // By their own times, these all follow in one quick run of taps.
    for (const [index, second] of seconds.entries()) {
      const before = await state(phone)
      const isUnder = await phone.runOn(second[0], second[1] ?? "", slideUnder, point)
      await phone.touch(tap(190 * (index + 1), point), began)
      const isRight = isUnder && await state(phone) == before
      expect(isRight, `the rest of it does nothing on ${second.at(-1)}`)
      if (!isRight) break
    }

    const [before, later] = [await state(phone), 190 * seconds.length + 600]
    await phone.touch(tap(later, point), began)
    expect(await state(phone) != before, "a tap there after a pause counts")
  }

  // Taps on two buttons that are a finger apart both count, even if they're heard together.
  await phone.openBench(dab)
  await phone.run(() => scrollTo(0, document.body.scrollHeight))
  const [roll, pull] = [await phone.middleOf("button", "Roll the whole"), await phone.middleOf("button", "Pull sheet")]
  await phone.stall(1000)
  await phone.touch([...tap(0, roll), ...tap(300, pull)])
  expect((await phone.journal()).slice(2).join() == "roll_all,pull", "quick taps on two buttons both count")

  // A notice lies outside the page's own markup.
  await phone.openBench()
  await phone.run(() => { Storage.prototype.setItem = () => { throw new Error("full") } })
  await phone.touch(tap(0, (await phone.onBlock())(161, 156)))
  const [dismiss, began, tally] = [await phone.middleOf("button", "Dismiss"), Date.now(), await phone.texts(".tally, .hint")]
  await phone.touch(tap(0, dismiss), began)
  const isUnder = await phone.runOn("#block", "", slideUnder, dismiss)
  await phone.touch(tap(190, dismiss), began)
  expect(isUnder && `${await phone.texts(".tally, .hint")}` == `${tally}`, "a double tap on a notice cuts nothing")
} finally {
  await close()
}
