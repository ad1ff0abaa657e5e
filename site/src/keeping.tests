import test_tabs { BrowserTab, css, open_tab, wait }
import ./old_saves
import ./rehearsal { Place }
import ./support/at_the_bench {
  color_in, drag_through, land, looks_carved, marigold, open_bench, paper, point_at, print_stack,
  printed, target_bands, three_ink_bands,
}
import ./support/maguey_places { ground, moved, sky, sun }
import ./support/own_pictures { bands, drawn }
import ./support/saves { open_save, save_of, saved_journal, saved_strokes, store_save, stored_save }

with test_tabs

test "a reload brings back the block and the sheets" {
  set_time_limit(120s)
  tab = open_bench()
  drag_through(tab, [sun])
  print_stack(tab)
  tab.reload()
  expect looks_carved(tab, sun) and tab.texts(css("[aria-current=step]")) == ["indigo"]
  expect printed(tab, "Sheet 3", sun) == paper and printed(tab, "Sheet 3", sky) == marigold
}

test "two tabs share one block, so neither puts back the other's cut" {
  set_time_limit(120s)
  first = open_bench()
  second = open_tab("/")
  drag_through(second, [sun])
  wait(1s)
  expect looks_carved(first, sun)
  print_stack(first)
  expect printed(second, "Sheet 1", sun) == paper and printed(second, "Sheet 1", sky) == marigold
}

test "an unfinished block is only thrown away after asking" {
  set_time_limit(120s)
  tab = open_bench()
  drag_through(tab, [sun])
  tab.click("Pictures")
  tab.click("Print Calavera")
  tab.click("Cancel")
  tab.click("Back to your Maguey")
  expect looks_carved(tab, sun)
  tab.click("Pictures")
  tab.click("Print Calavera")
  tab.click("Throw it away")
  expect tab.texts(css("h1")) == ["Calavera"]
  tab.reload()
  expect not tab.is_visible("Back to your Maguey") and tab.is_visible("Print Maguey")
}

test "a damaged save leads to the first screen" {
  tab = open_save(`{"journal":["transfer",{"roll":{"x":99999,"y":0}}]}`)
  expect tab.is_visible("Print Maguey")
}

test "a tab that missed another's cut doesn't save over it" {
  set_time_limit(120s)
  tab = open_bench()
  theirs = save_of([:transfer, :cut(:wide, true, sun)])
  store_save(tab, theirs, is_heard: false)
  tab.click("Hints")
  drag_through(tab, [sky])
  expect looks_carved(tab, sun) and looks_carved(tab, sky) and saved_strokes(tab) == 2
}

test "two tabs that cut at the same time keep both cuts" {
  set_time_limit(120s)
  first = open_bench()
  second = open_tab("/")
  for tab in [first, second] { tab.click("Hints") }
  land(first, sun)
  wait(200ms)
  drag_through(second, [sky])
  first.finger_up()
  wait(1s)
  for tab in [first, second] { expect looks_carved(tab, sun) and looks_carved(tab, sky) }
  expect saved_strokes(first) == 2
}

test "a reload keeps the strokes that the maestra has finished" {
  set_time_limit(120s)
  tab = open_bench()
  tab.click("Let the maestra cut the rest")
  wait(700ms)
  expect looks_carved(tab, sun) and tab.count(css(".tally strong")) == 1
  tab.reload()
  expect looks_carved(tab, sun)
}

test "a tab that missed the start of a new block doesn't cut that one" {
  set_time_limit(120s)
  tab = open_bench()
  theirs = save_of([:transfer], picture: :calavera)
  store_save(tab, theirs, is_heard: false)
  drag_through(tab, [sun])
  expect tab.texts(css("h1")) == ["Calavera"] and saved_strokes(tab) == 0
}

test "cuts outlast storage that's full or cleared, and are then saved once each" {
  set_time_limit(120s)
  tab = open_bench()
  tab.click("Hints")
  tab.set_storage_full(true)
  for place in [sun, sky] { drag_through(tab, [place]) }
  expect saved_strokes(tab) == 0
  tab.set_storage_full(false)
  drag_through(tab, [ground])
  expect saved_strokes(tab) == 3
  store_save(tab, none, is_heard: false)
  drag_through(tab, [ground])
  expect [sun, sky, ground].all(place => looks_carved(tab, place)) and saved_strokes(tab) == 4
}

test "a save with acts that play back as nothing doesn't hide the next cut" {
  set_time_limit(120s)
  tab = open_save(`{"journal":["transfer","transfer","transfer"]}`)
  drag_through(tab, [sun])
  expect saved_strokes(tab) == 1
}

test "a reload keeps a cut whose gouge was left down" {
  set_time_limit(120s)
  tab = open_bench()
  for key in ["up", "space", "left"] { tab.press_in(css(".block"), key) }
  tab.reload()
  expect saved_strokes(tab) == 1
}

type Worker = mouse | finger | keys | maestra | roller

test "whatever is under way, a reload brings back just as much lino and ink as was showing" {
  set_time_limit(180s)
  tab = open_bench()
  for worker in Worker.all {
    if worker == :roller { tab.click("Print") }
    before = tab.texts(css(".tally"))
    match worker {
      :mouse | :roller => {
        point_at(tab, sun)
        tab.pointer_down()
      }
      :finger => {
        land(tab, moved(sun, 30, 0))
        wait(200ms)
      }
      :keys => {
        point_at(tab, moved(sun, -30, 0))
        for key in ["space", "up"] { tab.press_in(css(".block"), key) }
      }
      :maestra => {
        tab.click("Let the maestra cut the rest")
        wait(100ms)
      }
    }

    showing = tab.texts(css(".tally"))
    tab.reload()
    if worker is :mouse | :roller { tab.pointer_up() }
    if worker == :finger { tab.finger_up() }
    expect showing != before
    expect (worker, tab.texts(css(".tally"))) == (worker, showing)
  }
}

test "a tab whose save has failed doesn't go on to save over another's cut" {
  set_time_limit(120s)
  first = open_bench()
  first.set_storage_full(true)
  drag_through(first, [sun])
  first.set_storage_full(false)
  second = open_tab("/")
  drag_through(second, [ground])
  drag_through(first, [sky])
  expect saved_strokes(first) == 3
}

test "however two tabs take turns, and whichever saves fail or go unheard, each cut is saved once" {
  set_time_limit(180s)
  tab = open_bench()
  for label in ["Hints", "V-gouge"] { tab.click(label) }
  var count = 0
  for is_full_before in [false, true] {
    for is_heard in [false, true] {
      for is_full_after in [false, true] {
        for is_full in [is_full_before, is_full_after] {
          tab.set_storage_full(is_full)
          drag_through(tab, [moved(ground, -10 * count, 0)])
          tab.set_storage_full(false)
          theirs = saved_journal(tab) + [Act.cut(:veiner, false, moved(sky, -10 * count, 0))]
          store_save(tab, save_of(theirs), is_heard: is_heard)
          count += 1
        }

        drag_through(tab, [moved(ground, -10 * count, 0)])
        count += 1
        places = saved_journal(tab).filter_map(act => act.place())
        expect Set.of(places).size == places.size
        expect (places.count(it => it.y == ground.y), places.count(it => it.y == sky.y))
          == (count, count / 3 * 2)
      }
    }
  }
}

test "a tab that missed another's printing doesn't print the next ink in its place" {
  set_time_limit(120s)
  tab = open_bench()
  tab.click("Ready to print")
  theirs = [Act.transfer] + maguey_places.whole_stack
  store_save(tab, save_of(theirs), is_heard: false)
  tab.click("Roll and pull the whole stack")
  expect saved_journal(tab) == theirs
}

test "another tab's cut doesn't turn the roller into a gouge" {
  set_time_limit(120s)
  tab = open_bench()
  tab.click("Ready to print")
  theirs: List<Act> = [:transfer, :cut(:wide, true, sun)]
  store_save(tab, save_of(theirs), is_heard: false)
  for place in [sky, ground] { drag_through(tab, [place]) }
  expect saved_journal(tab) == theirs + [:roll(sky), :roll(ground)]
}

test "a tab shows what it missed as soon as it's looked at again" {
  set_time_limit(120s)
  tab = open_bench()
  tab.hide()
  theirs = save_of([:transfer], picture: :calavera)
  store_save(tab, theirs, is_heard: false)
  tab.show()
  expect tab.texts(css("h1")) == ["Calavera"]
}

test "a finished edition is only thrown away after asking" {
  set_time_limit(120s)
  tab = open_save(old_saves.maguey)
  tab.click("Pictures")
  tab.click("Print Maguey")
  expect tab.has_text(css("dialog"), "Your finished Maguey and its sheets will be thrown away.")
  tab.click("Cancel")
  tab.reload()
  expect tab.is_visible("Your edition")
}

test "a tab that missed the start of a block asks before it throws that away" {
  set_time_limit(120s)
  tab = open_tab("/")
  theirs = save_of([:transfer, :cut(:wide, true, sun)])
  store_save(tab, theirs, is_heard: false)
  tab.click("Print Calavera")
  expect tab.has_text(css("dialog"), "Your unfinished Maguey") and saved_strokes(tab) == 1
}

test "agreeing to throw one block away doesn't throw away another that has replaced it" {
  set_time_limit(120s)
  tab = open_bench()
  tab.click("Pictures")
  tab.click("Print Colibrí")
  theirs = save_of([:transfer, :cut(:wide, true, sun)], picture: :calavera)
  store_save(tab, theirs, is_heard: each(true, false))
  tab.click("Throw it away")
  expect tab.has_text(css("dialog"), "Your unfinished Calavera") and saved_strokes(tab) == 1
  wait(1s)
  tab.click("Throw it away")
  expect tab.texts(css("h1")) == ["Colibrí"]
}

test "a stack's hint still speaks of every sheet when it's played after another tab's cut" {
  set_time_limit(120s)
  tab = open_bench()
  tab.click("Ready to print")
  theirs: List<Act> = [:transfer, :cut(:wide, true, sky)]
  store_save(tab, save_of(theirs), is_heard: false)
  tab.click("Roll and pull the whole stack")
  expect saved_journal(tab) == theirs + maguey_places.whole_stack
  expect tab.has_text(css(".hint"), "53.8 cm² of every sheet took marigold")
}

fn all_that_shows(tab: BrowserTab) -> (Text, List<(Int, Int, Int)>) {
  wait(1s)
  colors = [sun, sky, ground].flat_map(place => {
    [color_in(tab, "#block", place), printed(tab, "Sheet 1", place), printed(tab, "Sheet 3", place)]
  })

  (tab.screen(), colors)
}

test "whatever another tab does, taking it in shows just what a fresh load does" {
  set_time_limit(180s)
  tab = open_bench()
  news: List<List<Act>> = [
    [:cut(:wide, true, sun), :drag(sky)],
    [:cut(:small, false, ground)],
    [:load(:indigo), :roll(sky), :drag(ground)],
    [:pull, :transfer],  // A second transfer plays back as nothing.
    [Act.load(:marigold)] + maguey_places.whole_stack + [Act.cut(:sweep, false, sky)],
  ]
  var journal: List<Act> = [:transfer]
  for acts in news {
    journal += acts
    save = save_of(journal)
    store_save(tab, save)
    fresh = open_save(save, browser: "fresh {journal.size}")

    // Only a fresh load takes its tool from the block's last work.
    fresh.click("Carve")
    expect all_that_shows(tab) == all_that_shows(fresh)
    fresh.close()
  }
}

test "a tab that opened before the transfer follows it onto the right picture" {
  set_time_limit(120s)
  picture = each(Picture.maguey, Picture.calavera)
  tab = open_save(save_of([], picture: picture))
  store_save(tab, save_of([:transfer], picture: picture))
  expect tab.texts(css("h1")) == ["{picture.title()}"] and tab.is_visible("Ready to print")
}

test "a close-up shows the ink that another tab has just printed" {
  set_time_limit(120s)
  tab = open_bench()
  tab.click("Look at sheet 1")
  theirs = save_of([Act.transfer] + maguey_places.one_sheet)
  store_save(tab, theirs)
  expect color_in(tab, "dialog canvas", sky) == marigold
}

test "agreeing to throw a block away doesn't throw away what another tab has cut since" {
  set_time_limit(120s)
  tab = open_bench()
  for label in ["Pictures", "Print Colibrí"] { tab.click(label) }
  theirs = save_of([:transfer, :cut(:wide, true, sun)])
  store_save(tab, theirs, is_heard: each(true, false))
  tab.click("Throw it away")
  expect tab.has_text(css("dialog"), "Your unfinished Maguey") and saved_strokes(tab) == 1
}

test "my picture comes back after a reload and in another tab, even before its transfer" {
  set_time_limit(120s)
  first = open_save(save_of([], picture: bands()))
  expect first.is_visible("Transfer the picture") and target_bands(first) == three_ink_bands
  for label in ["Pictures", "Back to your bands", "Flip the tracing", "Rub it down"] {
    first.click(label)
  }

  wait(1s)
  bare_band = Place { x: 570, y: 300 }
  drag_through(first, [bare_band])
  first.reload()
  for tab in [first, open_tab("/")] {
    expect tab.texts(css("h1")) == ["bands"] and target_bands(tab) == three_ink_bands
    expect looks_carved(tab, bare_band)
  }
}

test "a tab that missed the start of another picture with the same title doesn't cut that one" {
  set_time_limit(120s)
  tab = open_save(save_of([:transfer], picture: bands()))
  picture = drawn("bands", [:marigold, :turquoise, :indigo], (_, _) => 3)
  theirs = save_of([:transfer], picture: picture)
  store_save(tab, theirs, is_heard: false)
  drag_through(tab, [sky])
  expect stored_save(tab) == theirs and target_bands(tab)[0] == (10, 36, 78)
}

test "a saved target that needs more inks than it has can't be read" {
  save = json.encode(Saved { picture: bands() })
  expect json.try_decode<Saved>(save)?.picture == bands()
  expect json.try_decode<Saved>(save.replace(`"turquoise",`, "")) is none
}
