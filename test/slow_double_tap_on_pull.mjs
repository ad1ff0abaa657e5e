#!/usr/bin/env node
// A double tap on "Pull sheet 1" leaves the print out, however late a slow phone hears of it.
import { setTimeout as sleep } from "node:timers/promises"
import { close, expect } from "./support/chromium.mjs"
import { dab, openPhone, tap } from "./support/phone.mjs"

const isOut = async phone => (await phone.texts(".fresh button")).join() == "Hang it up,Touch it up"

try {
  const phone = await openPhone(390, 667)
  for (const isStalled of [false, true]) {
    await phone.openBench(dab)
    await phone.run(() => scrollTo(0, document.body.scrollHeight))
    await phone.rest()
    await phone.slow(6)
    const point = await phone.middleOf("button", "Pull sheet 1")
    if (isStalled) await phone.stall(1000)
    await phone.touch([...tap(0, point), ...tap(190, point)])
    await sleep(2000)
    const isKept = await isOut(phone) && (await phone.texts(".lost")).join("") == ""
    expect(isKept, `a double tap on "Pull sheet 1" leaves the print out${isStalled ? ", after a stall" : ""}`)
    if (!isKept) continue
    await phone.touch(tap(0, await phone.middleOf("#hang-up")))
    expect((await phone.texts(".fresh")).length == 0, "a later tap hangs it up")
  }
} finally {
  await close()
}
