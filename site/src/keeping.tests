import test_tabs { css, open_blank_tab, open_tab, wait }
import ./at_the_bench {
  drag_through, looks_carved, marigold, open_bench, paper, print_stack, printed,
}
import ./maguey_places { sky, sun }

with test_tabs

test "a reload brings back the block and the sheets" {
  set_time_limit(120s)
  tab = open_bench()
  drag_through(tab, [sun])
  print_stack(tab)
  tab.reload()
  expect looks_carved(tab, sun) and tab.texts(css("[aria-current=step]")) == ["indigo"]
  expect printed(tab, "Sheet 3", sun) == paper and printed(tab, "Sheet 3", sky) == marigold
}

test "two tabs share one block, so neither puts back the other's cut" {
  set_time_limit(120s)
  first = open_bench()
  second = open_tab("/")
  drag_through(second, [sun])
  wait(1s)
  expect looks_carved(first, sun)
  print_stack(first)
  expect printed(second, "Sheet 1", sun) == paper and printed(second, "Sheet 1", sky) == marigold
}

test "an unfinished block is only thrown away after asking" {
  set_time_limit(120s)
  tab = open_bench()
  drag_through(tab, [sun])
  tab.click("Pictures")
  tab.click("Print Calavera")
  tab.click("Cancel")
  tab.click("Back to your Maguey")
  expect looks_carved(tab, sun)
  tab.click("Pictures")
  tab.click("Print Calavera")
  tab.click("Throw it away")
  expect tab.texts(css("h1")) == ["Calavera"]
  tab.reload()
  expect not tab.is_visible("Back to your Maguey") and tab.is_visible("Print Maguey")
}

test "a damaged save leads to the first screen" {
  tab = open_blank_tab()
  tab.store(:local, "rehearsal", `{"journal":["transfer",{"roll":{"x":99999,"y":0}}]}`)
  tab.visit("/")
  expect tab.is_visible("Print Maguey")
}
