// Which screen shows the rehearsal, and what has just come off the press.
import ./drafting
import ./edition { SheetIndex }
import ./studio

pub type Screen = welcome | draft | transfer | bench | debrief | plan

var is_choosing = true
var is_reading_plan = false

// The sheet that has just been pulled, which lies over the block until it's hung up.
pub var fresh_sheet: SheetIndex? = none

// A print that's on its way to the line has been put away already.
pub live is_print_out = @fresh_sheet is not none and not hang_up.running
pub live offers_touch_up = @is_print_out and studio.current.can_touch_up()

// If the last thing done was to pull the rest of the stack in one go, these are its sheets.
pub var pulled_together = List<SheetIndex>()

pub live shown: Screen = if drafting.source is not none {
  :draft
} else if @is_choosing {
  :welcome
} else if not studio.current.is_transferred() {
  :transfer
} else if @is_reading_plan {
  :plan
} else if studio.current.is_finished() and @fresh_sheet is none {
  :debrief
} else {
  :bench
}

pub fn show_pictures() {
  @is_choosing = true
  drafting.discard()
  close_plan()
}

pub fn show_plan() { @is_reading_plan = true }
pub fn close_plan() { @is_reading_plan = false }
pub fn resume() { @is_choosing = false }
pub fn show_fresh(sheet: SheetIndex) { @fresh_sheet = sheet }
pub fn group_pulls(take sheets: List<SheetIndex>) { @pulled_together = sheets }

pub fn forget_pulls() {
  hang_up.stop()
  @fresh_sheet = none
  @pulled_together = []
}

// The sheet shields the block as it goes, so that a double click on it doesn't become a cut.
pub action hang_up() {
  skip if running

  await sleep(500ms)
  @fresh_sheet = none
}
