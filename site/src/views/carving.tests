import test_tabs { css, wait }
import ../picture { Picture }
import ../support/at_the_bench { drag_through, let_maestra_cut, open_bench }
import ../support/maguey_places { sky, sun }
import ../support/own_pictures
import ../support/saves { open_save, save_of, saved_strokes }

with test_tabs

test "the tally counts down to nothing, and the maestra loses no area" {
  set_time_limit(120s)
  bare = Picture.maguey.design().tones.count(tone => tone == 0)
  tab = open_bench()
  expect tab.texts(css(".tally strong")) == [words.area(bare)]
  drag_through(tab, [sun])
  expect tab.texts(css(".tally strong")) == [words.area(bare - 1009)]
  let_maestra_cut(tab)
  wait(1s)
  expect tab.texts(css(".lost")) == ["", "", ""]
}

test "the maestra stops when the roller is picked up" {
  tab = open_bench()
  tab.click("Let the maestra cut the rest")
  tab.click("Print")
  wait(10s)
  tab.click("Carve")
  expect tab.count(css(".tally strong")) == 1
}

test "the maestra stops for my own cut, and finishes when she's asked again" {
  set_time_limit(120s)
  tab = open_bench()
  tab.click("Let the maestra cut the rest")
  wait(700ms)
  drag_through(tab, [sky])
  (left_to_cut, strokes) = (tab.texts(css(".tally strong")), saved_strokes(tab))
  expect left_to_cut.size == 1 and strokes > 1
  wait(10s)
  expect tab.texts(css(".tally strong")) == left_to_cut and saved_strokes(tab) == strokes
  expect tab.texts(css(".hint"))[0].starts_with("Stroke {strokes} lost 1.2 cm² on every sheet.")
  let_maestra_cut(tab)
  wait(1s)
  expect tab.texts(css(".lost")) == List.filled(3, "1.2 cm² lost")
}

test "the maestra finishes a round of 450 areas within 30 seconds, and saves every stroke" {
  set_time_limit(180s)
  picture = own_pictures.drawn("checks", [:yellow, :black], (x, y) => 2 * ((x / 20 + y / 20) % 2))
  tab = open_save(save_of([:transfer], picture: picture))
  let_maestra_cut(tab)
  wait(1s)
  expect saved_strokes(tab) == 450 and tab.texts(css(".lost")) == ["", "", ""]
}
