import test_tabs { BrowserTab, css, wait }
import ./at_the_bench { drag_through, looks_carved, open_bench }
import ./maguey_places { moved, sun }

with test_tabs

test "a look at the pictures doesn't put back the end of a stroke" {
  set_time_limit(120s)
  tab = open_bench()
  drag_through(tab, [moved(sun, -30, 0), moved(sun, 30, 0)])
  for label in ["Pictures", "Back to your Maguey"] { tab.click(label) }
  expect looks_carved(tab, moved(sun, 30, 0))
}
