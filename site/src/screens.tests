import test_tabs { BrowserTab, wait }
import ./old_saves
import ./rehearsal { Act }
import ./support/at_the_bench { drag_through, hang_up, let_maestra_cut, looks_carved, open_bench }
import ./support/maguey_places { ground, moved, sky, sun }
import ./support/saves { open_save, saved_journal }

with test_tabs

test "a look at the pictures doesn't put back the end of a stroke" {
  set_time_limit(120s)
  tab = open_bench()
  drag_through(tab, [moved(sun, -30, 0), moved(sun, 30, 0)])
  for label in ["Pictures", "Back to your Maguey"] { tab.click(label) }
  expect looks_carved(tab, moved(sun, 30, 0))
}

// Every way to leave a screen and come back that doesn't start a new block.
const detours: List<List<Text>> = [
  ["Pictures", "Back to your Maguey"],
  ["Pictures", "Print Maguey", "Cancel", "Back to your Maguey"],
  ["Look at sheet 1", "Close"],
  ["Print", "Carve"],
]

type Gesture = dab | stroke | maestra | roll | change_ink | pull

fn make(tab: BrowserTab, gesture: Gesture) {
  if gesture is :roll | :change_ink | :pull { tab.click("Print") }
  match gesture {
    :dab => drag_through(tab, [sky])
    :stroke => drag_through(tab, [moved(sun, -30, 0), sun, moved(sun, 30, 0)])
    :maestra => let_maestra_cut(tab)
    :roll => drag_through(tab, [sky, ground])
    :change_ink => tab.click("indigo ink")
    :pull => {
      tab.click("Roll and pull the whole stack")
      hang_up(tab)
    }
  }

  wait(1s)
}

// Each save has the whole of the tab's journal, so the next one shows anything that it has lost.
test "whatever was done last, no detour changes the block, the sheets or the journal" {
  set_time_limit(180s)
  tab = open_bench()
  for gesture in Gesture.all {
    make(tab, gesture)
    tab.click("Carve")
    (before, journal) = (tab.screen(), saved_journal(tab))
    for labels in detours {
      for label in labels { tab.click(label) }
      if labels.has("Pictures") and gesture is :roll | :change_ink {
        expect tab.is_visible("Roll the whole block")
        tab.click("Carve")
      }

      wait(1s)
      expect (gesture, labels, tab.screen()) == (gesture, labels, before)
    }

    drag_through(tab, [ground])
    expect saved_journal(tab) == journal + [Act.cut(:wide, true, ground)]
  }
}

test "a finished edition is the same after a look at the pictures" {
  set_time_limit(120s)
  tab = open_save(old_saves.maguey)
  before = tab.screen()
  for label in [each("Pictures", "Start a new block"), "Back to your Maguey"] { tab.click(label) }
  expect tab.screen() == before
}
