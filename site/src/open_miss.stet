// A miss is open while it can still be touched up, which is until its print is put away. No tab may
// call it lost until then, and the journal doesn't show when that happens.
import storage
import ./fresh_print
import ./studio

// The number of the inking that some tab has out with a miss, or 0.
live shared = storage.slot("open_miss", 0, shows_notice: false)

// What this tab has put there, since it mustn't clear another's.
var mine: Int? = none

live inking = studio.current.edition.inking_count()

// Only the tab that has the print out offers a touch-up.
pub live is_here = fresh_print.is_out and studio.current.can_touch_up()
pub live is_in_any_tab = @is_here or (studio.current.can_touch_up() and @shared.value == @inking)

task tell_other_tabs {
  restart on fresh_print.is_out, @inking

  if @is_here {
    @mine = @inking
    @shared.set(@inking)
  } else if @mine.take() == @shared.value {
    @shared.set(0)
  }
}
