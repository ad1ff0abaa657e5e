// What the person is holding, and where.
import ./edition { sheet_count }
import ./fresh_print
import ./maestra
import ./rehearsal { Place, route }
import ./screens
import ./shapes { Point, corners }
import ./studio
import ./tools { Gouge }

pub table Work | label: Str {
  carving      | "Carve"
  printing     | "Print"
}

// A tool may pass this many spots from a position of the pointer, which keeps a save short. With
// the rounding to a whole spot, that's still under a millimeter.
const slack = 2.0

// Two fingers that land within this time of each other are a pinch.
pub const pinch_time = 150ms

pub var work = Work.carving
pub var gouge = Gouge.wide
pub var is_guided = true

// This is none while the hand is away from the block. During a drag, it may be any distance off.
var point: Point? = none
pub live place = @point.map(Place.near)
pub var is_down = false

// Where a finger landed and has been since, while it may yet turn out to be half of a pinch.
data Trail { start: Place, points: List<Point> = [] }

var trail: Trail? = none
pub live is_on_block = @is_down or @trail is not none

// The spot of the block where a stroke from here would begin.
pub live aim = @place.map(it => {
  is_helped = @work == :carving and @is_guided and @gouge.can_be_guided and not @is_down
  if is_helped { studio.current.aim(it.point()) } else { it.point().nearest_spot() }
})

pub live is_busy = @is_down or maestra.demonstrate.running

// No gesture carries over to another screen or block.
task put_tools_down {
  restart on screens.shown, studio.block_number

  withdraw()
  turn_to(@work)
}

// The bench opens where the block was left, or the roller's next pass would be a cut. After that,
// neither a look at the plan nor another tab's work changes what's in the hand.
task pick_up_tool {
  run while screens.shown is :bench | :plan

  @work = match studio.current.last_work() {
    some(:roll(_) | :roll_all | :load(_)) => :printing
    some(:pull | :touch_up) if studio.current.edition.last_pulled() != sheet_count - 1 => :printing
    else => :carving
  }
}

// A stroke is only saved once it has ended, so it has to end before the page does. The other
// tabs also have to hear that the fresh print has been put away.
task stop_when_leaving {
  loop {
    await Window.wait_for(["pagehide"])
    maestra.demonstrate.stop()
    withdraw()
    if fresh_print.is_out { fresh_print.hang_up() }
  }
}

pub fn turn_to(chosen: Work) {
  maestra.demonstrate.stop()
  lift()
  @work = chosen
  if fresh_print.sheet is not none { fresh_print.hang_up() }
}

// Unlike turning to carve, this leaves the fresh print out.
pub fn put_roller_down() { @work = :carving }

pub fn take_gouge(chosen: Gouge) {
  turn_to(:carving)
  @gouge = chosen
}

pub fn set_guided(is_on: Bool) {
  lift()
  @is_guided = is_on
}

pub fn press(start: Place) {
  maestra.demonstrate.stop()
  @point = start.point()
  @is_down = true
  studio.perform(if @work == :carving { :cut(@gouge, @is_guided, start) } else { :roll(start) })
}

// No cut can be put back, so a finger does nothing until it's too late for a pinch.
pub action land(start: Place) {
  restart if running

  @point = start.point()
  @trail = Trail { start }

  // A touch takes a moment to reach the page, and a busy page hears of it before its next frame.
  await sleep(pinch_time + 16ms)
  _ = await Window.next_frame()
  follow_trail()
}

fn follow_trail() {
  Trail { start, points } = @trail.take() else return
  press(start)
  move_through(points)
}

pub fn move_through(points: [Point]) {
  if edit @trail is some(held) { held.points.extend(points) }
  if @is_down and @point is some(start) {
    var from = start
    for next in corners(start, points, slack) {
      for place in route(from, next) { studio.perform(:drag(place)) }
      from = next
    }
  }

  if points.last() is some(last) { @point = last }
}

// A finger that leaves the block with no other beside it was a tap, however short.
pub fn release() {
  follow_trail()
  lift()
}

pub fn lift() {
  @is_down = false
  @trail = none
}

pub fn withdraw() {
  lift()
  @point = none
}
