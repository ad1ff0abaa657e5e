#!/usr/bin/env node
// A notice lies outside the page's own markup, but the rest of a double tap on it still cuts nothing.
import { close, expect } from "./support/chromium.mjs"
import { openPhone, tap } from "./support/phone.mjs"

try {
  const phone = await openPhone(390, 667)
  await phone.openBench()
  await phone.run(() => { Storage.prototype.setItem = () => { throw new Error("full") } })
  await phone.touch(tap(0, (await phone.onBlock())(161, 156)))
  const [dismiss, began, tally] = [await phone.middleOf("button", "Dismiss"), Date.now(), await phone.texts(".tally, .hint")]
  await phone.touch(tap(0, dismiss), began)
  const isUnder = await phone.slideUnder(dismiss, "#block")
  await phone.touch(tap(190, dismiss), began)
  expect(isUnder && `${await phone.texts(".tally, .hint")}` == `${tally}`, "a double tap on a notice cuts nothing")
} finally {
  await close()
}
