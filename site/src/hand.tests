// Which tool is in the hand when the bench opens.
import test_tabs { BrowserTab, css, open_tab, wait }
import ./rehearsal { Act }
import ./support/at_the_bench { dab, drag_through, open_bench, open_work, roll_and_pull }
import ./support/maguey_places { one_sheet, strip, sun, sweep, whole_stack }
import ./support/saves { save_of, saved_journal, store_save }

with test_tabs

test "a half-inked block opens at Print, and goes back to Carve once the stack is pulled" {
  set_time_limit(120s)
  tab = open_bench()
  tab.reload()
  expect open_work(tab) == "Carve"
  tab.click("Print")
  drag_through(tab, [dab])
  tab.reload()
  expect open_work(tab) == "Print"
  (from, to) = (Place { x: 340, y: 300 }, Place { x: 340, y: 400 })
  drag_through(tab, [from, to])
  expect saved_journal(tab) == [:transfer, :roll(dab), :roll(from), :drag(to)]
  second = open_tab("/")
  expect open_work(second) == "Print"
  second.close()
  for label in ["Pictures", "Back to your Maguey"] { tab.click(label) }
  expect open_work(tab) == "Print"
  roll_and_pull(tab, 1)
  tab.reload()
  expect open_work(tab) == "Print"
  tab.click("Roll and pull the rest")
  tab.reload()
  expect open_work(tab) == "Carve"
}

const touched_up: List<Act> = strip + [Act.pull, Act.touch_up]

// Every kind of last work, with where the bench should open after it.
const endings: List<(List<Act>, Text)> = [
  ([], "Carve"),
  ([:roll(dab)], "Print"),
  (strip + [Act.cut(:wide, true, sun)], "Carve"),
  (sweep + strip, "Print"),
  (one_sheet + sweep, "Carve"),
  ([:roll_all], "Print"),
  (whole_stack + [Act.load(:marigold)], "Print"),
  (one_sheet, "Print"),
  (one_sheet + one_sheet, "Print"),
  (whole_stack, "Carve"),
  (touched_up, "Print"),
  (one_sheet + touched_up, "Print"),
  (one_sheet + one_sheet + touched_up, "Carve"),
  (whole_stack + one_sheet, "Print"),

  // It goes by the sheet, and not by how many pulls there have been.
  (one_sheet + one_sheet + [Act.load(:indigo)] + one_sheet, "Print"),
  (one_sheet + [Act.load(:indigo)] + whole_stack, "Carve"),
]

test "however the bench is opened, it goes by the block's last work and not by the tool I held" {
  set_time_limit(960s)
  tab = open_bench()
  for index, (acts, work) in endings {
    other = if work == "Carve" { "Print" } else { "Carve" }
    tab.click(other)
    store_save(tab, save_of([Act.transfer] + acts))
    for label in ["Plan", "Back to the bench"] { tab.click(label) }
    expect (index, open_work(tab)) == (index, other)
    for label in ["Pictures", "Back to your Maguey"] { tab.click(label) }
    expect (index, open_work(tab)) == (index, work)
    tab.click(other)
    tab.reload()
    expect (index, open_work(tab)) == (index, work)
  }
}

test "what another tab does while I'm at Pictures is the block's last work" {
  set_time_limit(120s)
  tab = open_bench()
  for (acts, work) in [(strip, "Print"), (strip + sweep, "Carve")] {
    tab.click("Pictures")
    store_save(tab, save_of([Act.transfer] + acts))
    expect open_work(tab) == work
  }
}
