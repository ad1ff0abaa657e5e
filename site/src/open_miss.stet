// Whether the roller's last miss can still be touched up, in this tab or another. No tab may call
// it lost until then, and the journal doesn't show when a print is put away.
import storage
import ./screens
import ./studio

// The number of the inking that some tab has out with a miss, or 0.
live shared = storage.slot("open_miss", 0, shows_notice: false)

// What this tab has put there, since it mustn't clear another's.
var mine: Int? = none

live inking = studio.current.edition.inking_count()

pub live exists =
  screens.offers_touch_up or (studio.current.can_touch_up() and @shared.value == @inking)

task tell_other_tabs {
  restart on screens.is_print_out, @inking

  if screens.offers_touch_up {
    @mine = @inking
    @shared.set(@inking)
  } else if @mine.take() == @shared.value {
    @shared.set(0)
  }
}
