// What's called lost while a missed print is out, and once it has been put away.
import test_tabs { css, open_tab, wait }
import ./rehearsal { Place }
import ./support/at_the_bench { color_in, dab_and_pull, hang_up, open_bench, open_work, paper }

with test_tabs

test "a look at the plan puts the print away, and then every tab calls its miss lost" {
  set_time_limit(120s)
  first = open_bench()
  dab_and_pull(first, 1)
  second = open_tab("/")
  wait(1s)
  expect second.texts(css(".lost")) == ["", "", ""]
  first.click("Plan")
  wait(1s)
  hint = second.texts(css(".hint"))[0]
  expect hint.ends_with("A sheet takes each ink once, so that area is lost on sheet 1.")
  expect second.texts(css(".lost")) == ["334.6 cm² lost", "", ""]
  first.click("Back to the bench")
  wait(1s)
  expect first.texts(css(".lost")) == ["334.6 cm² lost", "", ""]
  expect first.texts(css(".hint")) == [hint] and first.count(css(".fresh")) == 0
}

test "a close-up leaves the print out, and only hatches its miss once it's hung up" {
  set_time_limit(120s)
  tab = open_bench()
  missed = Place { x: 79, y: 180 }
  key = "What's hatched needs an ink that it can no longer get."
  dab_and_pull(tab, 1)
  tab.click("Look at sheet 1")
  wait(1s)
  expect color_in(tab, "dialog canvas", missed) == paper and not tab.is_visible(key)
  tab.click("Close")
  wait(1s)
  expect tab.is_visible("Touch it up")
  hang_up(tab)
  tab.click("Look at sheet 1")
  wait(1s)
  (red, green, _) = color_in(tab, "dialog canvas", missed)
  expect red - green > 40 and tab.is_visible(key)
}

test "pulling the rest of the stack puts a missed print away" {
  set_time_limit(120s)
  tab = open_bench()
  dab_and_pull(tab, 1)
  tab.click("Roll and pull the rest")
  wait(2s)
  stray = "took marigold that it shouldn't have, because that lino was still standing."
  expect tab.texts(css(".fresh button")) == ["Hang it up"]
  expect tab.texts(css(".lost")) == ["334.6 cm² lost", "", ""]
  expect tab.texts(css(".hint")) == ["53.8 cm² of sheets 2 and 3 {stray}"]
  tab.reload()
  expect tab.texts(css(".hint")) == ["53.8 cm² of sheet 3 {stray}"]
  expect open_work(tab) == "Carve"
}
