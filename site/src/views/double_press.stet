// The first half of a double click or tap may close what was over the block, and the second would
// then cut it. Stet drops such a press on a control, but the block isn't one.
import browser
import ../shapes { Point, at }

// How many pixels apart a finger's two taps may be.
const reach = 32.0

// Where in the window something other than the block has just been pressed.
var recent: Point? = none

// A handler in the page's markup wouldn't hear a press in a dialog.
task listen {
  document.on_pointerdown(event => {
    if event.target?.as<Element>()?.closest(".block") is none {
      note(at(event.client_x, event.client_y))
    }
  }, capture: true)
}

action note(point: Point) {
  restart if running

  @recent = point
  await sleep(500ms)
  @recent = none
}

pub fn is_second_half(event: PointerEvent) -> Bool {
  @recent is some(first) and (at(event.client_x, event.client_y) - first).length() <= reach
}
