#!/usr/bin/env node
// A busy page gets many of a pointer's positions in one event, and a tool has to follow them all.
import { setTimeout as sleep } from "node:timers/promises"
import { close, expect } from "./support/chromium.mjs"
import { openPhone } from "./support/phone.mjs"

const circle = Array.from({ length: 61 }, (_, step) =>
  [162 + 69 * Math.cos(step * Math.PI / 30), 156 + 69 * Math.sin(step * Math.PI / 30)])

const paths = {
  circle,
  zigzag: Array.from({ length: 41 }, (_, step) => [100 + 10 * step, 300 + 4 * (step % 2)]),
  "there and back": [[300, 100], [300, 300], [300, 500], [300, 400], [300, 200]],
  "off the edge": [[500, 100], [615, 150], [500, 200], [615, 250], [500, 300]],
}

// This runs in a tab.
const countMoves = () => {
  window.moves = 0
  document.addEventListener("pointermove", () => window.moves++)
}

function distanceToPath([x, y], path) {
  return Math.min(...path.map(([x1, y1], index) => {
    const [x0, y0] = path[Math.max(index - 1, 0)], [dx, dy] = [x1 - x0, y1 - y0]
    const share = Math.min(Math.max(((x - x0) * dx + (y - y0) * dy) / (dx * dx + dy * dy) || 0, 0), 1)
    return Math.hypot(x - x0 - share * dx, y - y0 - share * dy)
  }))
}

// The furthest that any part of one path is from the other, in millimeters.
function stray(path, other) {
  const along = path.flatMap(([x1, y1], index) => {
    const [x0, y0] = path[Math.max(index - 1, 0)]
    return [0.25, 0.5, 0.75, 1].map(share => [x0 + share * (x1 - x0), y0 + share * (y1 - y0)])
  })

  return Math.max(...along.map(point => distanceToPath(point, other))) / 3
}

// The tool has to go everywhere that the pointer went, and nowhere else.
async function expectFollowed(phone, what, path) {
  const journal = await phone.journal()
  const taken = journal.slice(journal.findLastIndex(act => !act.drag))
    .map(act => act.drag ?? act.roll ?? act.cut[2]).map(({ x, y }) => [x + 0.5, y + 0.5])
  const mm = Math.max(stray(path, taken), stray(taken, path))
  expect(mm <= 1, `${what} is followed to ${mm.toFixed(2)} mm, by ${taken.length} places`)
  return taken.length
}

// The button comes up at the last position, which no move has reported.
async function dragMouse(phone, path, pause = () => {}) {
  const [at, sent] = [await phone.onBlock(), []]
  for (const [index, position] of path.entries()) {
    const type = index == 0 ? "mousePressed" : index < path.length - 1 ? "mouseMoved" : "mouseReleased"
    sent.push(phone.mouse(type, at(...position)))
    await pause()
  }

  await Promise.all(sent)
  await phone.rest()
}

// The finger takes a second, in even moves.
async function drag(phone, path, isStalled) {
  const at = await phone.onBlock()
  if (isStalled) await phone.stall(700)
  const steps = path.map((position, index) =>
    [1000 * index / (path.length - 1), index == 0 ? "touchStart" : "touchMove", [at(...position)]])
  await phone.touch([...steps, [1000, "touchEnd"]])
}

try {
  const phone = await openPhone(390, 800)
  for (const isStalled of [false, true]) {
    await phone.openBench()
    for (const label of ["Small U", "Stop at the lines"]) await phone.click(label)
    await phone.run(() => scrollTo(0, 0))
    await phone.slow(6)
    await drag(phone, circle, isStalled)
    const [block, lost] = [await phone.picture(), (await phone.texts(".lost, .hint")).join("")]
    const count = (await phone.journal()).length - 1
    expect(count > 8 && lost == "", `a circle of ${count} places in the sun loses nothing ${lost}`)
    await phone.reload()
    expect(await phone.picture() == block, "the block is the same after a reload")
  }

  for (const work of ["Carve", "Print"]) {
    await phone.click(work)
    for (const [name, path] of Object.entries(paths)) {
      await drag(phone, path, true)
      await expectFollowed(phone, `at ${work}, a finger's ${name}`, path)
    }
  }

  await phone.openBench()
  await phone.stall(700)
  await dragMouse(phone, paths["there and back"])
  await expectFollowed(phone, "a mouse's there and back", paths["there and back"])

  // This mouse reports every millisecond, and shakes a little. It should cost about a place an event.
  const shaky = Array.from({ length: 1000 }, (_, step) =>
    [300 + 200 * Math.cos(step / 160) + step % 2, 300 + 200 * Math.sin(step / 160) + step % 3 / 2])
  await phone.run(countMoves)
  await dragMouse(phone, shaky, () => sleep(1))
  const [count, moves] = [await expectFollowed(phone, "a fast mouse", shaky), await phone.run(() => window.moves)]
  expect(count <= moves + 50, `its 1,000 positions came in ${moves} events, and are saved as ${count}`)

  // A browser doesn't have this on a site without https.
  await phone.run(() => delete PointerEvent.prototype.getCoalescedEvents)
  const line = [[100, 100], [200, 100], [300, 100]]
  await drag(phone, line, false)
  await expectFollowed(phone, "a line in a browser that keeps no earlier positions", line)
} finally {
  await close()
}
