import test_tabs { BrowserTab, css, wait }
import ../old_saves
import ../rehearsal { Place }
import ../support/at_the_bench { drag_through, looks_carved, open_bench, print_stack }
import ../support/at_the_plan { on_small_sheet, shown_fate }
import ../support/maguey_places { ground, sky, sun }
import ../support/saves { open_save, save_of, store_save }

with test_tabs

test "the calavera's plan has four pages, each with its area, its ink and a key" {
  set_time_limit(120s)
  tab = open_bench(picture: "Calavera")
  tab.click("Plan")
  expect tab.texts(css(".page .steps")) == [
    "Calavera Round 1 of 4 Cut 64.6 cm² Then roll yellow",
    "Calavera Round 2 of 4 Cut 25.4 cm² Then roll marigold",
    "Calavera Round 3 of 4 Cut 39.0 cm² Then roll pink",
    "Calavera Round 4 of 4 Cut 76.9 cm² Then roll black",
  ]
  expect tab.texts(css(".page ul")) == List.filled(4, "Already gone Cut now Stays standing")
  samples =
    [1, 2, 3].map(it => tab.color_at(css(".page:last-child li:nth-child({it}) canvas"), 1, 1).r)
  expect samples == [255, 0, 200]

  // VIDA ends with the foot of its A, at the right of the paper and the left of the block.
  (left, right) = (Place { x: 52, y: 568 }, Place { x: 547, y: 568 })
  expect [1, 2, 3, 4].map(it => shown_fate(tab, it, left)) == [:standing, :cut, :gone, :gone]
  expect [1, 2, 3, 4].all(it => shown_fate(tab, it, right) == :standing)
  expect [left, right].map(it => on_small_sheet(tab, 2, it)) == [(251, 157, 15), (254, 209, 63)]
}

fn all_of_the_plan(tab: BrowserTab) -> (List<Text>, List<Fate>) {
  tab.click("Plan")
  fates = [1, 2].flat_map(round => [sun, sky, ground].map(it => shown_fate(tab, round, it)))
  (tab.texts(css(".page")), fates)
}

test "the plan is the same at the bench and in the debrief, whatever has been carved" {
  set_time_limit(120s)
  tab = open_bench()
  whole = all_of_the_plan(tab)
  expect whole.1 == [:cut, :standing, :standing, :gone, :cut, :standing]
  tab.click("Back to the bench")
  wait(1s)
  drag_through(tab, [sun])
  drag_through(tab, [ground])
  print_stack(tab)
  expect all_of_the_plan(tab) == whole
  tab.click("Back to the bench")
  expect looks_carved(tab, sun)
  print_stack(tab)
  expect all_of_the_plan(tab) == whole
  tab.click("Back to the debrief")
  expect tab.is_visible("Your edition")
}

test "the plan stays open while another tab cuts, and the roller stays in the hand" {
  set_time_limit(120s)
  tab = open_bench()
  for label in ["Ready to print", "Plan"] { tab.click(label) }
  store_save(tab, save_of([:transfer, :cut(:wide, true, Place { x: 9, y: 9 })]))
  tab.click("Back to the bench")
  expect tab.is_visible("Roll the whole block")
}

test "in print, each block is 20 cm square, each page fits Letter and A4, and no control shows" {
  set_time_limit(120s)
  tab = open_save(old_saves.calavera)
  tab.click("Plan")
  tab.resize(390, 800)
  controls = ["Pictures", "Back to the debrief", "Print the plan"]
  expect controls.all(it => tab.is_visible(it)) and not tab.overflows_horizontally(css("html"))

  // Inside the margins, A4 is 20.2 cm wide and Letter is 25.9 cm high.
  tab.resize(763, 980)
  tab.set_printing(true)
  blocks = tab.bounding_boxes(css(".lino canvas"))
  expect blocks.map(it => "{in_cm(it.width)} by {in_cm(it.height)}")
    == List.filled(4, "20.00 by 20.00")
  expect tab.bounding_boxes(css(".page")).all(it => it.height < 980.0)
  expect controls.filter(it => tab.is_visible(it)) == []
    and not tab.overflows_horizontally(css("html"))
}

fn in_cm(pixels: F64) -> Text { (pixels * 2.54 / 96.0).to_fixed(2) }
