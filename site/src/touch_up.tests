// Touching up a fresh print, on the four bands with marigold and indigo.
import test_tabs { BrowserTab, css, open_tab, wait }
import ./rehearsal { Act, Place }
import ./support/at_the_bench {
  color_in, dab_and_pull, hang_up, indigo_over_marigold, let_maestra_cut, marigold, open_bench,
  open_own_bench, paper, print_stack, print_the_rest, printed, roll_and_pull,
}
import ./support/maguey_places
import ./support/own_pictures { bands_png }
import ./support/saves { save_of, saved_journal, store_save }

with test_tabs

const fresh = "The fresh print"
const all_perfect: List<Text> = ["100.0% right", "100.0% right", "100.0% right"]

fn open_bands_without_hints() -> BrowserTab {
  tab = open_own_bench("bands.png", bands_png)
  tab.click("Hints")
  tab
}

// The first sheet is out, with just a dab of marigold on it.
fn miss_first_pull() -> BrowserTab {
  tab = open_bands_without_hints()
  let_maestra_cut(tab)
  dab_and_pull(tab, 1)
  tab
}

fn pull_two_whole_sheets(tab: BrowserTab) {
  tab.click("Ready to print")
  for sheet in [1, 2] {
    roll_and_pull(tab, sheet)
    expect tab.texts(css(".fresh button")) == ["Hang it up"]
    hang_up(tab)
  }
}

fn miss_last_pull() -> BrowserTab {
  tab = open_bands_without_hints()
  let_maestra_cut(tab)
  print_stack(tab)
  let_maestra_cut(tab)
  pull_two_whole_sheets(tab)
  dab_and_pull(tab, 3)
  tab
}

fn finish_after_first_pull(tab: BrowserTab) {
  tab.click("Carve")
  if not tab.is_visible("Nothing left to cut") { let_maestra_cut(tab) }
  tab.click("Ready to print")
  print_the_rest(tab)
  let_maestra_cut(tab)
  print_stack(tab)
}

fn on(tab: BrowserTab, label: Str, x: Int, y: Int) -> (Int, Int, Int) {
  color_in(tab, "canvas[aria-label='{label}']", Place { x, y })
}

test "a touched-up sheet is as good as one that was rolled all over" {
  set_time_limit(180s)
  tab = miss_first_pull()
  expect on(tab, fresh, 480, 300) == marigold and on(tab, fresh, 100, 100) == paper
  expect tab.texts(css(".fresh button")) == ["Hang it up", "Touch it up"]
  tab.click("Touch it up")
  wait(1s)
  for label in [fresh, "Sheet 1"] {
    expect [on(tab, label, 480, 300), on(tab, label, 100, 100), on(tab, label, 30, 100)]
      == [marigold, marigold, paper]
  }

  expect tab.texts(css(".fresh button")) == ["Hang it up"] and tab.is_focused("Hang it up")
  expect tab.texts(css(".option small")) == ["On 1 of 3 sheets", "On 0 of 3 sheets"]
  expect tab.texts(css(".tally")) == ["Still dry: 360.0 cm²"] and tab.is_disabled("Pull sheet 2")
  expect tab.has_text(css(".instruction"), "Inking 1 is on sheet 1.")
  hang_up(tab)
  finish_after_first_pull(tab)
  expect tab.texts(css(".score")) == all_perfect and tab.has_text(css(".totals"), "and 6 inkings")
}

test "Enter hangs the print up untouched, and the roller is blamed" {
  set_time_limit(180s)
  tab = miss_first_pull()
  tab.press("enter")
  expect not tab.is_visible("Touch it up")
  wait(1s)
  expect tab.count(css(".fresh")) == 0 and not tab.is_visible("Touch it up")
  finish_after_first_pull(tab)
  expect tab.texts(css(".score")) == ["12.9% right", "100.0% right", "100.0% right"]
  expect tab.texts(css("tbody tr")) == ["Inking 1 The roller missed it with the marigold 348.3 cm²"]
}

test "a touch-up also prints the lino that should have been cut" {
  set_time_limit(180s)
  tab = open_bands_without_hints()
  dab_and_pull(tab, 1)
  tab.click("Touch it up")
  expect on(tab, fresh, 30, 100) == marigold
  hang_up(tab)
  tab.click("Hints")
  expect tab.texts(css(".hint")) == [
    "40.0 cm² of sheet 1 took marigold that it shouldn't have, because that lino was still standing.",
  ]
  finish_after_first_pull(tab)
  expect tab.texts(css(".score")) == ["90.0% right", "100.0% right", "100.0% right"]
  expect tab.texts(css("tbody tr")) == ["Inking 1 Left standing, so it took marigold 40.0 cm²"]
}

test "the stack's last sheet is touched up with its own ink, and not with the next" {
  set_time_limit(180s)
  tab = open_bands_without_hints()
  let_maestra_cut(tab)
  pull_two_whole_sheets(tab)
  dab_and_pull(tab, 3)
  tab.click("Touch it up")
  expect on(tab, fresh, 100, 100) == marigold and on(tab, fresh, 500, 100) == marigold
  hang_up(tab)
  expect tab.texts(css(".tally")) == ["Left to cut: 200.0 cm²"]
  expect tab.texts(css("[aria-current=step]")) == ["indigo"]
}

test "the edition's last pull can be touched up, and another tab's debrief follows" {
  set_time_limit(180s)
  tab = miss_last_pull()
  second = open_tab("/")
  second.click(css("[role=tab]", showing: "Sheet 3"))
  second.click("Inking 6")
  expect on(tab, fresh, 500, 100) == marigold and on(tab, fresh, 480, 300) == indigo_over_marigold
  tab.click("Touch it up")
  wait(1s)
  for (x, y) in [(500, 100), (480, 300)] {
    expect on(tab, fresh, x, y) == indigo_over_marigold
    expect on(second, "Your print", x, y) == indigo_over_marigold
  }

  expect second.texts(css(".score")) == all_perfect and second.count(css("tbody tr")) == 0
  hang_up(tab)
  expect tab.texts(css(".score")) == all_perfect
  tab.reload()
  expect tab.texts(css(".score")) == all_perfect
}

test "a touched-up sheet is the same after a reload, and in tabs that open before and after" {
  set_time_limit(180s)
  tab = miss_first_pull()
  earlier = open_tab("/")
  expect on(earlier, "Sheet 1", 100, 100) == paper and not earlier.is_visible("Touch it up")
  earlier.click("Look at sheet 1")
  tab.click("Touch it up")
  hang_up(tab)
  expect color_in(earlier, "dialog canvas", Place { x: 100, y: 100 }) == marigold
  earlier.click("Close")
  tab.reload()
  for it in [tab, earlier, open_tab("/")] {
    it.click("Print")
    expect on(it, "Sheet 1", 100, 100) == marigold and it.is_visible("Pull sheet 2")
  }
}

test "on a phone both buttons fit, and a double click only touches the print up" {
  set_time_limit(180s)
  tab = open_bands_without_hints()
  tab.resize(390, 800)
  let_maestra_cut(tab)
  dab_and_pull(tab, 1)
  boxes = ["Hang it up", "Touch it up"].map(label => tab.bounding_box(label))
  for box in boxes {
    expect 0.0 <= box.x and box.x + box.width <= 390.0
    expect 0.0 <= box.y and box.y + box.height <= 800.0
  }

  expect not boxes[0].overlaps(boxes[1]) and not tab.overflows_horizontally(css("html"))
  journal = saved_journal(tab)
  tab.double_click("Touch it up")
  wait(1s)
  expect on(tab, fresh, 100, 100) == marigold and saved_journal(tab) == journal + [Act.touch_up]
  expect tab.is_focused("Hang it up") and tab.bounding_box("Hang it up") == boxes[0]

  // On a slow phone, the second tap may come too late to count as part of a double one.
  row = tab.bounding_box(css(".buttons"))
  tab.finger_down(css(".buttons"), boxes[1].x - row.x + 20.0, 10.0)
  tab.finger_up()
  wait(1s)
  expect tab.is_focused("Hang it up") and saved_journal(tab) == journal + [Act.touch_up]
}

test "however the print is put away, it can't be touched up" {
  set_time_limit(180s)
  tab = open_bench()
  ways: List<List<Text>> = [
    ["Plan", "Back to the bench"],
    ["Pictures", "Back to your Maguey"],
    ["Hang it up"],
    ["Carve"],
    ["Roll the whole block"],
  ]
  for index, labels in ways {
    dab_and_pull(tab, index % 3 + 1)
    expect tab.is_visible("Touch it up")
    for label in labels { tab.click(label) }
    expect (labels, tab.is_visible("Touch it up")) == (labels, false)
    wait(1s)
  }
}

test "a reload or another tab's cut puts the print away, even if this tab hasn't heard of it" {
  set_time_limit(180s)
  tab = open_bench()
  dab_and_pull(tab, 1)
  tab.reload()
  expect not tab.is_visible("Touch it up")
  for (sheet, is_heard) in [(2, true), (3, false)] {
    dab_and_pull(tab, sheet)
    theirs = saved_journal(tab) + [Act.cut(:veiner, false, Place { x: 300 + 10 * sheet, y: 500 })]
    store_save(tab, save_of(theirs), is_heard: is_heard)
    if not is_heard { tab.click("Touch it up") }
    wait(1s)
    expect not tab.is_visible("Touch it up") and saved_journal(tab) == theirs
    expect printed(tab, "Sheet {sheet}", maguey_places.sky) == paper
  }
}

type Ending = touch_up | hang_up | reload | close

test "no tab calls a miss lost until its print has been put away untouched" {
  set_time_limit(180s)
  ending = each(Ending.all)
  tab = miss_first_pull()
  tab.click("Hints")
  second = open_tab("/")
  wait(1s)
  miss = "The roller missed 348.3 cm² that needed marigold."
  for it in [tab, second] {
    expect it.texts(css(".lost")) == ["", "", ""]
    expect it.texts(css(".hint"))
      == ["{miss} Only a touch-up, before sheet 1 is hung up, can save that area."]
  }

  match ending {
    :touch_up => tab.click("Touch it up")
    :hang_up => tab.click("Hang it up")
    :reload => tab.reload()
    :close => tab.close()
  }

  wait(1s)
  for it in if ending == :close { [second, open_tab("/")] } else { [second, tab] } {
    if ending == :touch_up {
      expect it.texts(css(".lost")) == ["", "", ""] and it.texts(css(".hint")) == []
    } else {
      wait(1s)
      expect it.texts(css(".lost")) == ["348.3 cm² lost", "", ""]
      expect it.texts(css(".hint"))
        == ["{miss} A sheet takes each ink once, so that area is lost on sheet 1."]
    }
  }
}

// Sheet 1 is out with a dab of indigo, after its marigold was dabbed too, or else rolled all over.
fn miss_indigo(place: Place, has_missed_marigold: Bool = true) -> BrowserTab {
  tab = open_bands_without_hints()
  let_maestra_cut(tab)
  if has_missed_marigold {
    dab_and_pull(tab, 1)
    hang_up(tab)
    print_the_rest(tab)
  } else {
    print_stack(tab)
  }

  let_maestra_cut(tab)
  tab.click("Hints")
  dab_and_pull(tab, 1, place: place)
  tab
}

const indigo_miss = "The roller missed 148.3 cm² that needed indigo."

test "a miss that was all lost in an earlier round isn't offered as one to save" {
  set_time_limit(180s)
  tab = miss_indigo(Place { x: 120, y: 300 })
  expect tab.texts(css(".hint")) == ["{indigo_miss} That area is already lost on sheet 1."]
  expect tab.texts(css(".lost")) == ["348.3 cm² lost", "", ""]
  tab.click("Touch it up")
  wait(1s)
  expect tab.texts(css(".lost")) == ["348.3 cm² lost", "", ""]
}

test "a miss that's partly lost is told how much a touch-up can save, in every tab" {
  set_time_limit(180s)
  tab = miss_indigo(Place { x: 120, y: 100 })
  for it in [tab, open_tab("/")] {
    expect it.texts(css(".hint")) == [
      "{indigo_miss} Only a touch-up, before sheet 1 is hung up, can save 11.8 cm² of it. "
        + "The rest is already lost.",
    ]
  }

  if each(true, false) {
    tab.click("Touch it up")
    wait(1s)
    expect tab.texts(css(".lost")) == ["348.3 cm² lost", "", ""]
  } else {
    hang_up(tab)
    expect tab.texts(css(".lost")) == ["360.0 cm² lost", "", ""]
    expect tab.texts(css(".hint"))
      == ["{indigo_miss} A sheet takes each ink once, so that area is lost on sheet 1."]
  }
}

test "a miss in a later round that has lost nothing can all be saved" {
  set_time_limit(180s)
  tab = miss_indigo(Place { x: 120, y: 300 }, has_missed_marigold: false)
  expect tab.texts(css(".hint"))
    == ["{indigo_miss} Only a touch-up, before sheet 1 is hung up, can save that area."]
}
