// The rehearsal that's under way. Only a var's own file can change it, so the rest of the page can
// play an act on it or open another, and nothing else. Any other assignment here could put lino
// back.
import ./advice
import ./picture { Picture }
import ./rehearsal { Act, Rehearsal }
import ./screens

pub var current = blank()

// This goes up whenever `current` is replaced, so that all that was drawn from it starts over.
pub var block_number = 0

pub live next_sheet = advice.next_sheet(@current.edition, @current.edition.ink)

fn blank() -> Rehearsal { Rehearsal(:maguey) }

pub fn open(picture: Picture, journal: [Act]) {
  @current = Rehearsal(picture, journal: journal)
  @block_number += 1
  screens.forget_pulls()
  screens.close_plan()
  screens.resume()
}

pub fn perform(act: Act) {
  screens.forget_pulls()
  @current.perform(act)
}

pub fn pull() {
  sheet = @next_sheet else return
  if not @current.edition.can_pull(sheet) { return }
  perform(:pull)
  screens.show_fresh(sheet)
}

// Unlike any other act, this leaves the fresh print out.
pub fn touch_up() {
  if screens.offers_touch_up { @current.perform(:touch_up) }
}
