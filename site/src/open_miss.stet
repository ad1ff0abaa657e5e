// A miss is standing lino that was dry at a pull. It's open while it can still be touched up, and
// no tab may call it lost until then. That takes two things: the journal ends in that pull, and
// some tab still has the print out, which the journal doesn't show.
import storage
import ./fresh_print
import ./studio

// The number of the inking that some tab has out with a miss, or 0.
live shared = storage.slot("open_miss", 0, shows_notice: false)

// What this tab has put there, since it mustn't clear another's.
var mine: Int? = none

live inking = studio.current.edition.inking_count()

// Only the tab that has the print out offers a touch-up.
pub live is_here = fresh_print.is_out and studio.current.ends_in_miss()
pub live is_in_any_tab = @is_here or (studio.current.ends_in_miss() and @shared.value == @inking)

task tell_other_tabs {
  restart on fresh_print.is_out, @inking

  if @is_here {
    @mine = @inking
    @shared.set(@inking)
  } else if @mine.take() == @shared.value {
    @shared.set(0)
  }
}
