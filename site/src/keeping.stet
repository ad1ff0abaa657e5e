// Keeps the rehearsal in the browser, so that a reload neither loses a cut nor puts one back.
import json { Json }
import storage
import ./hand
import ./picture { Picture }
import ./rehearsal { Act }
import ./studio

data Saved is Json { picture: Picture = :maguey, journal: List<Act> = [] }

// All of a browser's tabs work on the same block.
live saved = storage.slot("rehearsal", Saved {}, on.outside_change: restore())
live act_count = studio.current.journal.size

pub var is_restored = false

fn restore() { studio.open(@saved.value.picture, @saved.value.journal) }

task keep {
  run while not hand.is_busy
  restart on @act_count, studio.block_number

  if not @is_restored {
    @is_restored = true
    if not @saved.value.journal.is_empty() { restore() }
    return
  }

  latest = Saved { picture: studio.current.picture, journal: studio.current.journal }
  if latest != @saved.value { @saved.set(latest) }
}
