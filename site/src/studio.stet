// The rehearsal that's under way, and which screen shows it.
import ./picture { Picture }
import ./rehearsal { Act, Rehearsal }

pub type Screen = welcome | transfer | bench

pub var current = Rehearsal(:maguey)
var is_choosing = true

pub live screen: Screen = if @is_choosing {
  :welcome
} else if not @current.is_transferred() {
  :transfer
} else {
  :bench
}

pub fn begin(picture: Picture) {
  @current = Rehearsal(picture)
  @is_choosing = false
}

pub fn show_pictures() { @is_choosing = true }

pub fn perform(act: Act) { @current.perform(act) }
