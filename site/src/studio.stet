// The rehearsal that's under way, and which screen shows it.
import ./edition { SheetIndex }
import ./picture { Picture }
import ./plan
import ./rehearsal { Act, Rehearsal }

pub type Screen = welcome | transfer | bench | debrief

pub var current = Rehearsal(:maguey)
var is_choosing = true

// This goes up whenever `current` is replaced, so that all that was drawn from it starts over.
pub var block_number = 0

// The sheet that has just been pulled, which lies over the block until it's hung up.
pub var fresh_sheet: SheetIndex? = none

// If the last thing done was to pull the rest of the stack in one go, these are its sheets.
pub var pulled_together = List<SheetIndex>()

pub live next_sheet = plan.next_sheet(@current.edition, @current.edition.ink)

pub live screen: Screen = if @is_choosing {
  :welcome
} else if not @current.is_transferred() {
  :transfer
} else if @current.is_finished() and @fresh_sheet is none {
  :debrief
} else {
  :bench
}

pub fn open(picture: Picture, journal: [Act]) {
  @current = Rehearsal(picture, journal: journal)
  @block_number += 1
  @is_choosing = false
  @fresh_sheet = none
  @pulled_together = []
}

pub fn show_pictures() { @is_choosing = true }
pub fn resume() { @is_choosing = false }

pub fn perform(act: Act) {
  hang_up.stop()
  @fresh_sheet = none
  @pulled_together = []
  @current.perform(act)
}

pub fn group_pulls(take sheets: List<SheetIndex>) { @pulled_together = sheets }

pub fn pull() {
  sheet = @next_sheet else return
  if not @current.edition.can_pull(sheet) { return }
  perform(:pull)
  @fresh_sheet = sheet
}

// The sheet shields the block as it goes, so that a double click on it doesn't become a cut.
pub action hang_up() {
  skip if running

  await sleep(500ms)
  @fresh_sheet = none
}
