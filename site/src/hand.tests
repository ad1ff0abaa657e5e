// Which tool is in the hand when the bench opens.
import test_tabs { BrowserTab, css, open_tab, wait }
import ./at_the_bench { drag_through, hang_up, open_bench, saved_journal }

with test_tabs

const dab = Place { x: 120, y: 300 }

fn open_work(tab: BrowserTab) -> Text { tab.texts(css("[role=tab][aria-selected=true]"))[0] }

test "a half-inked block opens at Print, and goes back to Carve once the stack is pulled" {
  set_time_limit(120s)
  tab = open_bench()
  tab.reload()
  expect open_work(tab) == "Carve"
  tab.click("Print")
  drag_through(tab, [dab])
  tab.reload()
  expect open_work(tab) == "Print"
  (from, to) = (Place { x: 340, y: 300 }, Place { x: 340, y: 400 })
  drag_through(tab, [from, to])
  expect saved_journal(tab) == [:transfer, :roll(dab), :roll(from), :drag(to)]
  second = open_tab("/")
  expect open_work(second) == "Print"
  second.close()
  for label in ["Pictures", "Back to your Maguey"] { tab.click(label) }
  expect open_work(tab) == "Print"
  for label in ["Roll the whole block", "Pull sheet 1"] { tab.click(label) }
  tab.reload()
  expect open_work(tab) == "Print"
  tab.click("Roll and pull the rest")
  tab.reload()
  expect open_work(tab) == "Carve"
}
