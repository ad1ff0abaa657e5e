// What a mouse, a pen, a finger or the keyboard is doing on the block. There's one gesture at a
// time, and it works with whatever tool is in the hand.
import ./grid { side }
import ./hand
import ./maestra
import ./rehearsal { Place, route }
import ./screens
import ./shapes { Point, corners }
import ./studio

// A tool may pass this many spots from a position of the pointer, which keeps a save short. With
// the rounding to a whole spot, that's still under a millimeter.
const slack = 2.0

// Two fingers that land within this time of each other are a pinch.
const pinch_time = 150ms

// Where the keyboard starts from.
const middle = Place { x: side / 2, y: side / 2 }

// A pointer at one of its events. `on_block` is in spots, and `in_window` is in pixels.
pub data Pointer { id: Int, is_finger: Bool, time_ms: F64, on_block: Point, in_window: Point }

// While a finger may yet turn out to be half of a pinch, where it landed and has been is held back.
type Stage = idle | held_back(start: Place, path: List<Point>) | down

var stage = Stage.idle
pub live is_down = @stage is :down
pub live is_under_way = @stage is not :idle

// This is none while the tool is away from the block. During a drag, it may be any distance off.
var point: Point? = none
pub live place = @point.map(Place.near)

// The pointer that began the last gesture, as it was then. No other can go on with that gesture.
var leader: Pointer? = none
var last_in_window: Point? = none

// Each finger that's on the block, whether or not it works.
var fingers = List<Int>()

// Nothing carries over to another screen or block, where a finger could lift unheard.
task start_over {
  restart on screens.shown, studio.block_number

  interrupt_and_hide()
  @leader = none
  @last_in_window = none
  @fingers = []
}

// A press that can't start a gesture may still make a pinch.
pub fn pointer_down(pointer: Pointer, can_start: Bool) {
  if pointer.is_finger {
    @fingers.push(pointer.id)
    if @fingers.size > 1 { return drop_if_pinch(pointer) }
  }

  if not can_start or (@is_under_way and not is_leader(pointer)) { return }
  @leader = pointer
  @last_in_window = pointer.in_window
  start = Place.near(pointer.on_block)
  if pointer.is_finger { hold_back(start) } else { lower_tool(start) }
}

// No cut can be put back, so a finger does nothing until it's too late for a pinch.
action hold_back(start: Place) {
  restart if running

  @point = start.point()
  @stage = :held_back(start, [])

  // A touch takes a moment to reach the page, and a busy page hears of it before its next frame.
  await sleep(pinch_time + 16ms)
  _ = await Window.next_frame()
  play_held_back()
}

// This goes by when the fingers landed, since a slow phone may hear of either much later.
fn drop_if_pinch(second: Pointer) {
  first = @leader else return
  if first.is_finger and second.time_ms - first.time_ms <= F64(pinch_time.ms()) {
    @leader = none
    interrupt_and_hide()
  }
}

fn play_held_back() {
  :held_back(start, path) = copy @stage else return
  lower_tool(start)
  move_through(path)
}

// `path` has each position on the block since the pointer's last event.
pub fn pointer_move(pointer: Pointer, path: [Point]) {
  if not is_followed(pointer) { return }
  @last_in_window = pointer.in_window
  move_through(path)
}

pub fn pointer_up(pointer: Pointer) {
  @fingers.retain(id => id != pointer.id)
  if not is_followed(pointer) { return }

  // It may have gone further since its last move. If only the page has, that's no part of its path.
  if @last_in_window != pointer.in_window { pointer_move(pointer, [pointer.on_block]) }
  complete()
}

pub fn pointer_cancel(pointer: Pointer) {
  @fingers.retain(id => id != pointer.id)
  if is_followed(pointer) { interrupt_and_hide() }
}

pub fn pointer_leave() {
  if not @is_under_way { interrupt_and_hide() }
}

fn is_leader(pointer: Pointer) -> Bool { @leader?.id == pointer.id }

// Between gestures, the tool also follows a mouse or a pen that hovers.
fn is_followed(pointer: Pointer) -> Bool {
  is_leader(pointer) or not (@is_under_way or pointer.is_finger)
}

pub fn press_arrow(step: Point) {
  move_through([Place.near((@place else middle).point() + step).point()])
}

// Space shows the tool, then lowers it, and then lifts it.
pub fn press_space() {
  @leader = none
  if @is_under_way {
    complete()
  } else if @place is some(start) {
    lower_tool(start)
  } else {
    @point = middle.point()
  }
}

fn lower_tool(start: Place) {
  maestra.demonstrate.stop()
  @point = start.point()
  @stage = :down
  studio.perform(hand.act_at(start))
}

fn move_through(points: [Point]) {
  if edit @stage is :held_back(_, path) { path.extend(points) }
  if @is_down and @point is some(start) {
    var from = start
    for next in corners(start, points, slack) {
      for place in route(from, next) { studio.perform(:drag(place)) }
      from = next
    }
  }

  if points.last() is some(last) { @point = last }
}

// This is the one ending that can cut. A finger that lifts with no other beside it was a tap,
// however short.
fn complete() {
  play_held_back()
  @stage = :idle
}

// What has been cut or rolled stays, and what was held back is dropped.
pub fn interrupt() { @stage = :idle }

pub fn interrupt_and_hide() {
  interrupt()
  @point = none
}
