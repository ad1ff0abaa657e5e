// The first half of a double click or tap may put the block, the fresh print or another button
// under the second. Stet only guards controls, and only while the page keeps up. So this goes by
// when the presses were made, which on a slow phone is long before they're heard.
//
// Three kinds of second press get past this, and are caught where they land:
// - one that's too far off, by the print on its way to the line (`fresh_print.hang_up`)
// - one that's too late, by the row where "Touch it up" was (`FreshPrint`)
// - one on the same button, by an action that skips while it's running (`rub`, in `Transfer`)
import browser
import ../shapes { Point, at }

// How far apart the two halves may be, in pixels and in milliseconds.
const reach = 32.0
const longest_gap = 500.0

// A point is in the window.
data Press { point: Point, time: F64, is_tap: Bool }
data Click { point: Point, button: Element }

// The last press on something other than the block.
var recent: Press? = none

// The button that the present run of quick presses has clicked.
var first_click: Click? = none

pub fn is_second_half(event: PointerEvent) -> Bool { follows_recent(press_of(event)) }

// The page's markup calls this for every press, and so does any `Dialog`, which keeps its presses
// to itself. A listener would hear them all, but only a handler's times follow a test's clock.
pub fn hear(event: PointerEvent) {
  is_on_block = browser.event_of(event.handle) is some(it) and around(it, ".block") is not none
  note(press_of(event), is_on_block: is_on_block)
}

// Stet draws its notices outside that markup, and one may lie over the block.
task hear_notices {
  document.on_pointerdown(event => {
    if around(event, "#studio") is none {
      note(Press {
        point: in_window(event),
        time: event.time_stamp,
        is_tap: event.pointer_type != "mouse",
      })
    }
  }, capture: true)
}

fn note(press: Press, is_on_block: Bool = false) {
  if not follows_recent(press) { @first_click = none }
  if not is_on_block { @recent = press }
}

fn follows_recent(press: Press) -> Bool {
  @recent is some(it) and press.time - it.time <= longest_gap and are_near(press.point, it.point)
}

// A busy page may hear both presses before either click, so it's the clicks that are told apart.
task drop_second_clicks {
  document.on_mousedown(event => if is_second_click(event) { drop(event) }, capture: true)
  document.on_click(event => {
    if is_second_click(event) {
      drop(event)
    } else if event.detail > 0 and around(event, "button") is some(button) {
      @first_click = Click { point: in_window(event), button }
    }
  }, capture: true)
}

fn is_second_click(event: MouseEvent) -> Bool {
  first = @first_click else return false

  // A mouse counts its own clicks, which not every touch screen does. A key's count is 0.
  is_repeat = event.detail > (if @recent?.is_tap == true { 0 } else { 1 })

  // Quick presses on one button all count, unless it's among the bench's tools.
  is_meant = around(event, "button") == first.button and around(event, ".tools") is none
  is_repeat and not is_meant and are_near(in_window(event), first.point)
}

fn drop(event: Event) {
  event.prevent_default()
  event.stop_propagation()
}

fn press_of(event: PointerEvent) -> Press {
  point = at(event.client_x, event.client_y)
  Press { point, time: event.time_stamp, is_tap: event.touch or event.pen }
}

fn in_window(event: MouseEvent) -> Point { at(event.client_x, event.client_y) }
fn are_near(one: Point, other: Point) -> Bool { (one - other).length() <= reach }
fn around(event: Event, selector: Str) -> Element? { event.target_element?.closest(selector) }
