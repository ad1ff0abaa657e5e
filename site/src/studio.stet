// The rehearsal that's under way. Only a var's own file can change it, so the rest of the page can
// play an act on it or open another, and nothing else. Any other assignment here could put lino
// back.
import ./advice
import ./edition { SheetIndex }
import ./fresh_print
import ./open_miss
import ./picture { Picture }
import ./rehearsal { Act, Rehearsal }
import ./screens

pub var current = blank()

// This goes up whenever `current` is replaced, so that all that was drawn from it starts over.
pub var block_number = 0

// If the last thing done was to pull the rest of the stack in one go, these are its sheets. The
// journal doesn't show that.
pub var pulled_together = List<SheetIndex>()

// A sheet's version changes whenever the sheet does, by a pull or a touch-up in any tab. It's the
// key of each view that's painted from that sheet.
pub live sheet_versions = @current.edition.sheets.map(it => (it.impressions.size, it.has_miss()))

pub live next_sheet = advice.next_sheet(@current.edition, @current.edition.ink)

fn blank() -> Rehearsal { Rehearsal(:maguey) }

pub fn open(picture: Picture, journal: [Act]) {
  @current = Rehearsal(picture, journal: journal)
  @block_number += 1
  @pulled_together = []
  fresh_print.clear()
  screens.close_plan()
  screens.resume()
}

pub fn perform(act: Act) { perform_all([act]) }

pub fn perform_all(acts: [Act], pulled_together: [SheetIndex] = []) {
  fresh_print.clear()
  for act in acts { @current.perform(act) }
  @pulled_together = pulled_together
}

// Unlike any other act, this leaves the fresh print out.
pub fn touch_up() {
  if open_miss.is_here { @current.perform(:touch_up) }
}
