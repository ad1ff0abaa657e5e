import test_tabs { css, wait }
import ../at_the_bench { drag_through, let_maestra_cut, open_bench }
import ../maguey_places { sun }
import ../picture { Picture }

with test_tabs

test "the tally counts down to nothing, and the maestra loses no area" {
  set_time_limit(120s)
  bare = Picture.maguey.design().tones.count(tone => tone == 0)
  tab = open_bench()
  expect tab.texts(css(".tally strong")) == [words.area(bare)]
  drag_through(tab, [sun])
  expect tab.texts(css(".tally strong")) == [words.area(bare - 1009)]
  let_maestra_cut(tab)
  wait(1s)
  expect tab.texts(css(".lost")) == ["", "", ""]
}

test "the maestra stops when the roller is picked up" {
  tab = open_bench()
  tab.click("Let the maestra cut the rest")
  tab.click("Print")
  wait(10s)
  tab.click("Carve")
  expect tab.count(css(".tally strong")) == 1
}
