// A tab with the page in it, and the steps and questions that the scripts in test/ share.
import { openTab } from "./chromium.mjs"

const slotName = "rehearsal"

// These run in a tab.
const isPainted = () =>
  document.querySelector("#block")?.getContext("2d").getImageData(0, 0, 1, 1).data[3] == 255
const textsOf = selector => [...document.querySelectorAll(selector)].map(it => it.textContent.trim())
const pixelOf = (canvas, x, y) => canvas.getContext("2d").getImageData(x, y, 1, 1).data.join()
const boxOf = element => element.getBoundingClientRect().toJSON()
const firstMatch = (selector, text) =>
  [...document.querySelectorAll(selector)].find(it => it.textContent.includes(text))

export async function openStudio() {
  const tab = await openTab()
  await tab.until(() => document.querySelector("main") != null)
  return {
    ...tab,

    // Runs `code` in the tab, on the first element that matches and has this text in it.
    runOn: (selector, text, code, ...values) => tab.run(
      `(selector, text, ...values) => (${code})((${firstMatch})(selector, text), ...values)`,
      selector, text, ...values,
    ),
    click(label) { return this.runOn("button, label", label, it => it.click()) },
    texts: selector => tab.run(textsOf, selector),
    picture(canvas = "#block") { return this.runOn(canvas, "", it => it.toDataURL()) },
    colorAt([x, y], canvas = "#block") { return this.runOn(canvas, "", pixelOf, x, y) },

    async middleOf(selector, text = "") {
      const box = await this.runOn(selector, text, boxOf)
      return { x: box.x + box.width / 2, y: box.y + box.height / 2 }
    },

    // Returns a function from a position on the block to a point of the screen.
    async onBlock() {
      const box = await this.runOn("#block", "", boxOf)
      return (x, y) => ({ x: box.x + x * box.width / 600, y: box.y + y * box.width / 600 })
    },

    // The left button, or a pen's tip.
    mouse: (type, point, pointerType = "mouse") =>
      tab.send("Input.dispatchMouseEvent", { type, button: "left", pointerType, ...point }),

    untilPainted: () => tab.until(isPainted),

    // The old page is emptied first, so that its block isn't taken for the new one.
    async reload() {
      await tab.run(() => document.body.replaceChildren())
      await tab.load()
      await this.untilPainted()
    },

    // Opens a picture that has been transferred, and has then had these acts.
    async openBench(acts = [], picture = "maguey") {
      const save = JSON.stringify({ picture, journal: ["transfer", ...acts] })
      await tab.run((name, text) => localStorage.setItem(name, text), slotName, save)
      await this.reload()
    },
    save: () => tab.run(name => localStorage.getItem(name), slotName),
    async journal() { return JSON.parse(await this.save()).journal },
  }
}
