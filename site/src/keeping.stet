// Keeps the rehearsal in the browser, so that a reload neither loses a cut nor puts one back.
import json { Json }
import storage
import ./hand
import ./picture { Picture }
import ./rehearsal { Act }
import ./studio

data Saved is Json { picture: Picture = :maguey, journal: List<Act> = [] }

fn Saved.continues(self, earlier: Saved) -> Bool {
  @picture == earlier.picture and @journal.starts_with(earlier.journal)
}

// All of a browser's tabs work on the same block.
live saved = storage.slot("rehearsal", Saved {}, on.outside_change: restore())

// What this tab last saved or played back, with the block and the number of acts that it had then.
data Known { save: Saved = Saved {}, block_number: Int = 0, act_count: Int = 0 }

var known = Known {}
live is_new_block = studio.block_number != @known.block_number

// This leaves out a stroke that's still under way.
live ended_count = if hand.is_busy {
  studio.current.journal.find_last_where(act => act is not :drag(_)) else 0
} else {
  studio.current.journal.size
}

pub var is_restored = false

// Plays back the save, and then whatever this tab had done to that block and not yet saved.
fn restore() {
  save = @saved.found else return
  is_same_block = not @is_new_block and save.continues(@known.save)
  unsaved: List<Act> = if is_same_block { studio.current.journal[@known.act_count..] } else { [] }
  studio.open(save.picture, save.journal)
  remember(studio.current.journal.size)
  for act in unsaved { studio.perform(act) }
}

fn remember(act_count: Int) {
  @known = Known { save: @saved.value, block_number: studio.block_number, act_count }
}

task keep {
  restart on @ended_count, studio.block_number

  if not @is_restored {
    @is_restored = true
    if not @saved.value.journal.is_empty() { restore() }
    return
  }

  if not @is_new_block {
    if @ended_count <= @known.act_count { return }

    // A tab that was frozen hasn't heard what the others saved meanwhile. This restores it.
    @saved.read_again()
  }

  journal = studio.current.journal[..@ended_count]
  @saved.set(Saved { picture: studio.current.picture, journal })
  remember(@ended_count)
}
