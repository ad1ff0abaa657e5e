#!/usr/bin/env node
// Prints the Calavera's plan on Letter and on A4. A page test has print's styles, but it isn't split
// into sheets or shrunk to fit them, so this measures the PDF that Chromium makes.
import { inflateSync } from "node:zlib"
import { close, expect } from "./support/chromium.mjs"
import { openStudio } from "./support/studio.mjs"

const inches = { Letter: [8.5, 11], A4: [8.27, 11.69] }

// The size in cm of the widest picture on each page. Chromium only scales and moves them.
function widestPictures(pdf) {
  const text = pdf.toString("latin1")
  return [...text.matchAll(/\/Type \/Page\n[^]*?\/Contents (\d+) 0 R/g)].map(([, number]) => {
    const start = text.indexOf("stream\n", text.indexOf(`\n${number} 0 obj`)) + "stream\n".length
    const steps = inflateSync(pdf.subarray(start, text.indexOf("endstream", start)))
    const scales = [[2.54 / 72, 2.54 / 72]], sizes = []
    for (const words of `${steps}`.split("\n").map(line => line.split(" "))) {
      const [step, [x, y]] = [words.at(-1), scales.at(-1)]
      if (step == "q") scales.push([x, y])
      if (step == "Q") scales.pop()
      if (step == "cm") scales[scales.length - 1] = [x * words[0], y * words[3]]
      if (step == "Do") sizes.push([x, y].map(Math.abs))
    }

    return sizes.sort((a, b) => b[0] - a[0])[0]?.map(it => it.toFixed(2)).join(" by ")
  })
}

try {
  const tab = await openStudio()
  await tab.openBench([], "calavera")
  await tab.click("Plan")
  await tab.until(() => document.querySelectorAll(".page").length == 4)
  for (const [paper, [paperWidth, paperHeight]] of Object.entries(inches)) {
    const { data } = await tab.send("Page.printToPDF", { paperWidth, paperHeight })
    const blocks = widestPictures(Buffer.from(data, "base64"))
    const isRight = blocks.length == 4 && blocks.every(it => it == "20.00 by 20.00")
    expect(isRight, `on ${paper}, the pages' blocks are ${blocks.join(", ")} cm`)
  }
} finally {
  await close()
}
