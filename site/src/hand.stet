// Which tool the person is holding.
import ./edition { sheet_count }
import ./fresh_print
import ./gesture
import ./maestra
import ./rehearsal { Act, Place }
import ./screens
import ./studio
import ./tools { Gouge }

pub table Work | label: Str {
  carving      | "Carve"
  printing     | "Print"
}

pub var work = Work.carving
pub var gouge = Gouge.wide
pub var is_guided = true

// The spot of the block where a stroke from here would begin.
pub live aim = gesture.place.map(it => {
  is_helped = @work == :carving and @is_guided and @gouge.can_be_guided and not gesture.is_down
  if is_helped { studio.current.aim(it.point()) } else { it.point().nearest_spot() }
})

pub live is_busy = gesture.is_down or maestra.demonstrate.running

// Neither the maestra's work nor the fresh print carries over to another screen or block.
task leave_screen {
  restart on screens.shown, studio.block_number

  turn_to(@work)
}

// The bench opens where the block was left, or the roller's next pass would be a cut. After that,
// neither a look at the plan nor another tab's work changes what's in the hand.
task pick_up_tool {
  run while screens.shown is :bench | :plan

  @work = match studio.current.last_work() {
    some(:roll(_) | :roll_all | :load(_)) => :printing
    some(:pull | :touch_up) if studio.current.edition.last_pulled() != sheet_count - 1 => :printing
    else => :carving
  }
}

// A stroke is only saved once it has ended, so it has to end before the page does. The other
// tabs also have to hear that the fresh print has been put away.
task stop_when_leaving {
  loop {
    await Window.wait_for(["pagehide"])
    maestra.demonstrate.stop()
    gesture.interrupt_and_hide()
    if fresh_print.is_out { fresh_print.hang_up() }
  }
}

pub fn turn_to(chosen: Work) {
  maestra.demonstrate.stop()
  gesture.interrupt()
  @work = chosen
  if fresh_print.sheet is not none { fresh_print.hang_up() }
}

// Unlike turning to carve, this leaves the fresh print out.
pub fn put_roller_down() { @work = :carving }

pub fn take_gouge(chosen: Gouge) {
  turn_to(:carving)
  @gouge = chosen
}

pub fn set_guided(is_on: Bool) {
  gesture.interrupt()
  @is_guided = is_on
}

// What lowering the tool here does.
pub fn act_at(place: Place) -> Act {
  if @work == :carving { :cut(@gouge, @is_guided, place) } else { :roll(place) }
}
