// Which screen shows the rehearsal.
import ./drafting
import ./fresh_print
import ./studio

pub type Screen = welcome | draft | transfer | bench | debrief | plan

var is_choosing = true
var is_reading_plan = false

pub live shown: Screen = if drafting.source is not none {
  :draft
} else if @is_choosing {
  :welcome
} else if not studio.current.is_transferred() {
  :transfer
} else if @is_reading_plan {
  :plan
} else if studio.current.is_finished() and fresh_print.sheet is none {
  :debrief
} else {
  :bench
}

pub fn show_pictures() {
  @is_choosing = true
  drafting.discard()
  close_plan()
}

pub fn show_plan() { @is_reading_plan = true }
pub fn close_plan() { @is_reading_plan = false }
pub fn resume() { @is_choosing = false }
