// Keeps the rehearsal in the browser, so that a reload neither loses a cut nor puts one back.
import json { Json }
import page { Storage }
import storage
import ./hand
import ./merging { carried_over }
import ./picture { Picture }
import ./rehearsal { Act, Rehearsal }
import ./screens
import ./studio

data Saved is Json { picture: Picture = :maguey, journal: List<Act> = [] }

fn Saved.continues(self, picture: Picture, journal: [Act]) -> Bool {
  @picture == picture and @journal.starts_with(journal)
}

// All of a browser's tabs work on the same block.
const slot_name = "rehearsal"
live saved = storage.slot(slot_name, Saved {}, on.outside_change: catch_up())

// A slot whose save has failed keeps its own value and hears no other tab, so this goes around it.
fn stored() -> Saved? { json.try_decode<Saved>(try Storage.get(:local, slot_name)) }

// What this tab last saved or played back, with the block and the number of acts that it had then.
data Known { save: Saved = Saved {}, block_number: Int = 0, act_count: Int = 0 }

var known = Known {}
live is_new_block = studio.block_number != @known.block_number

// This leaves out a stroke that's still under way.
live ended_count = if hand.is_busy {
  studio.current.last_work_index() else 0
} else {
  studio.current.journal.size
}

live has_unsaved = studio.current.journal.size > @known.act_count
live needs_saving = @is_new_block or @ended_count > @known.act_count

pub var is_restored = false

// Takes in what other tabs have saved. A new block that isn't saved yet is going to replace that.
pub fn catch_up() {
  save = stored() else return
  if @is_new_block or save == @known.save { return }
  is_just_behind =
    not @has_unsaved and save.continues(studio.current.picture, studio.current.journal)
  if is_just_behind { follow(save) } else { restore(save) }
}

// Plays only the acts that are new, since a long journal takes seconds to play back.
fn follow(save: Saved) {
  for act in save.journal[@known.act_count..] { studio.perform(act) }
  screens.resume()
  remember(save, studio.current.journal.size)
}

// Plays back the save, and then what this tab had done to that block and not yet saved.
fn restore(save: Saved) {
  can_merge = @has_unsaved and save.continues(@known.save.picture, @known.save.journal)
  mine: Rehearsal? = if can_merge { studio.current } else { none }
  (shared_count, pulled_together) = (@known.act_count, copy studio.pulled_together)
  studio.open(save.picture, save.journal)
  remember(save, studio.current.journal.size)
  acts = carried_over(mine else return, studio.current, shared_count)
  studio.perform_all(acts, pulled_together: if acts.last() == :pull { pulled_together } else { [] })
}

fn remember(save: Saved, act_count: Int) {
  @known = Known { save, block_number: studio.block_number, act_count }
}

// A tab that was frozen, or in the back/forward cache, hasn't heard what the others saved.
task wake_up {
  loop {
    await Window.wait_for(["focus", "pageshow", "visibilitychange"])
    catch_up()
  }
}

task keep {
  restart on @ended_count, studio.block_number

  if not @is_restored {
    @is_restored = true
    found = stored() else return

    // One of our pictures is simply chosen again, but choosing one's own would need its file.
    is_untouched = found.journal.is_empty() and found.picture is not :own(_)
    if is_untouched { remember(found, 0) } else { restore(found) }
    return
  }

  if @needs_saving { catch_up() }
  if not @needs_saving { return }

  save = Saved { picture: studio.current.picture, journal: studio.current.journal[..@ended_count] }
  @saved.set(save)
  if not @saved.has_failed { remember(save, @ended_count) }
}
