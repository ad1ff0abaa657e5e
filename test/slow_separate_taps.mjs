#!/usr/bin/env node
// Taps on two buttons that are a finger apart both count, even if they're heard together.
import { close, expect } from "./support/chromium.mjs"
import { dab, openPhone, tap } from "./support/phone.mjs"

try {
  const phone = await openPhone(390, 667)
  await phone.openBench(dab)
  await phone.run(() => scrollTo(0, document.body.scrollHeight))
  const [roll, pull] = [await phone.middleOf("button", "Roll the whole"), await phone.middleOf("button", "Pull sheet")]
  await phone.stall(1000)
  await phone.touch([...tap(0, roll), ...tap(300, pull)])
  expect((await phone.journal()).slice(2).join() == "roll_all,pull", "quick taps on two buttons both count")
} finally {
  await close()
}
