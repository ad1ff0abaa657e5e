#!/usr/bin/env node
// A pinch is told by when its fingers landed, and not by when a busy page hears of them.
import { close, expect } from "./support/chromium.mjs"
import { openPhone } from "./support/phone.mjs"

// The page stalls straight after it has heard of the first finger, so its own timers run late too.
const stallAfterPress = () => document.addEventListener("pointerdown", () => setTimeout(() => {
  for (const end = performance.now() + 1500; performance.now() < end;);
}), { once: true })

try {
  const phone = await openPhone(390, 800)
  for (const gap of [80, 400]) {
    for (const stall of ["before", "after"]) {
      await phone.openBench()
      await phone.slow(6)
      const at = await phone.onBlock()
      const fingers = spread => [{ id: 1, ...at(260.5 - spread, 300.5) }, { id: 2, ...at(340 + spread, 300) }]
      await (stall == "before" ? phone.stall(1500) : phone.run(stallAfterPress))
      await phone.touch([
        [0, "touchStart", fingers(0).slice(0, 1)],
        [gap, "touchStart", fingers(0)],
        [gap + 50, "touchMove", fingers(60)],
        [gap + 100, "touchMove", fingers(120)],
        [gap + 150, "touchEnd"],
      ])

      const acts = (await phone.journal()).slice(1)
      const isRight = gap <= 150
        ? acts.length == 0
        : acts[0]?.cut[2].x == 260 && acts.at(-1).drag?.x == 140 && acts.slice(1).every(it => it.drag?.x < 260)
      expect(isRight, `fingers ${gap} ms apart, with a stall ${stall} the first: ${JSON.stringify(acts)}`)
    }
  }
} finally {
  await close()
}
