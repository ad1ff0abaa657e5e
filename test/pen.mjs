#!/usr/bin/env node
// Fingers that rest on the block don't disturb a pen's stroke. A page test has no pen.
import { close, expect } from "./support/chromium.mjs"
import { openPhone } from "./support/phone.mjs"

try {
  const phone = await openPhone(390, 800)
  await phone.openBench()
  const at = await phone.onBlock()
  const [from, to] = [at(140.5, 156.5), at(180.5, 156.5)]
  const fingers = [{ id: 1, ...at(400, 400) }, { id: 2, ...at(480, 400) }]
  await phone.mouse("mousePressed", from, "pen")
  await phone.touch([[0, "touchStart", fingers.slice(0, 1)], [30, "touchStart", fingers], [80, "touchEnd"]])
  await phone.mouse("mouseMoved", to, "pen")
  await phone.mouse("mouseReleased", to, "pen")
  await phone.rest()

  const acts = JSON.stringify((await phone.journal()).slice(1))
  const stroke = [{ cut: ["wide", true, { x: 140, y: 156 }] }, { drag: { x: 180, y: 156 } }]
  expect(acts == JSON.stringify(stroke), `the save has just the pen's stroke: ${acts}`)
  expect((await phone.texts(".lost")).join() == ",,", "no sheet has a loss")
} finally {
  await close()
}
