// A slow phone with a touch screen, for the scripts in test/. Each touch carries the time at which
// it happened, as a real screen's does, so a busy machine can't change what the gesture was.
import { setTimeout as sleep } from "node:timers/promises"
import { openStudio } from "./studio.mjs"

// These run in a tab.
const twoFrames = () => new Promise(done => requestAnimationFrame(() => requestAnimationFrame(done)))
const spin = ms => { for (const end = performance.now() + ms; performance.now() < end;); }
function moveTo(target, point) {
  const moved = target.closest("dialog") ?? document.querySelector("#studio")
  document.body.style.overflow = "clip"
  document.documentElement.style.overflow = "hidden"
  moved.style.translate = ""
  const box = target.getBoundingClientRect()
  moved.style.translate = `${point.x - box.x - box.width / 2}px ${point.y - box.y - box.height / 2}px`
  return target.contains(document.elementFromPoint(point.x, point.y))
}

// One press of the roller, which leaves most of the block dry.
export const dab = [{ roll: { x: 120, y: 300 } }]

export const tap = (ms, point) => [[ms, "touchStart", [point]], [ms + 40, "touchEnd"]]

export async function openPhone(width, height) {
  const tab = await openStudio()
  await tab.send("Emulation.setDeviceMetricsOverride", { width, height, deviceScaleFactor: 1, mobile: true })
  await tab.send("Emulation.setTouchEmulationEnabled", { enabled: true, maxTouchPoints: 5 })
  const phone = {
    ...tab,
    slow: rate => tab.send("Emulation.setCPUThrottlingRate", { rate }),

    // The page takes no event for this long. It's busy by the time that this returns.
    async stall(ms) {
      tab.run(spin, ms)
      await sleep(100)
    },
    async reload() {
      await phone.slow(1)
      await tab.reload()
    },

    // Shifts the page so that this element is at the point, and returns whether it's on top there.
    slideUnder: (point, selector, text = "") => tab.runOn(selector, text, moveTo, point),

    // A step has its time in milliseconds, its type and its points. None waits for the page to take
    // the one before. If `began` is in the past, they reach the page that much late.
    async touch(steps, began = Date.now()) {
      const sent = []
      for (const [ms, type, touchPoints = []] of steps) {
        await sleep(Math.max(0, began + ms - Date.now()))
        sent.push(tab.send("Input.dispatchTouchEvent", { type, touchPoints, timestamp: (began + ms) / 1000 }))
      }

      await Promise.all(sent)
      await phone.rest()
    },

    // This is long enough for a print to be hung up, and for the sheets' labels to follow.
    async rest() {
      await tab.run(twoFrames)
      await tab.run(() => new Promise(done => setTimeout(done, 700)))
      await tab.run(twoFrames)
    },
  }

  return phone
}
