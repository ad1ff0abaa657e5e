// README.md's worked example, step by step. If a button or a figure changes here, change it there.
import test_tabs { css, open_tab, wait }
import ./support/at_the_bench {
  dab, drag_through, hang_up, let_maestra_cut, point_at, print_stack, print_the_rest, transfer,
}
import ./support/maguey_places { ground, sun }

with test_tabs

test "the worked example shows just what README.md says" {
  set_time_limit(180s)
  tab = open_tab("/")
  tab.click("Print Maguey")
  transfer(tab)
  expect tab.texts(css(".tally")) == ["Left to cut: 53.8 cm²"]
  drag_through(tab, [sun])
  expect tab.texts(css(".tally")) == ["Left to cut: 52.7 cm²"] and tab.texts(css(".hint")) == []
  let_maestra_cut(tab)

  tab.click("Ready to print")
  drag_through(tab, [dab])
  tab.click("Pull sheet 1")
  wait(2s)
  expect tab.texts(css(".hint")) == [
    "The roller missed 334.6 cm² that needed marigold. "
      + "Only a touch-up, before sheet 1 is hung up, can save that area.",
  ]
  tab.click("Touch it up")
  wait(1s)
  hang_up(tab)
  print_the_rest(tab)

  expect tab.texts(css(".tally")) == ["Left to cut: 177.2 cm²"]
  let_maestra_cut(tab)
  point_at(tab, ground)
  expect tab.texts(css(".recipe")) == ["Needs every ink. Never cut it."]
  drag_through(tab, [ground])
  wait(1s)
  expect tab.texts(css(".hint")) == [
    "Stroke 24 lost 1.2 cm² on every sheet. That area still needed indigo, and carved lino takes no ink.",
  ]
  expect tab.texts(css(".lost")) == List.filled(3, "1.2 cm² lost")

  print_stack(tab)
  expect tab.texts(css(".totals"))[0].starts_with("24 strokes and 6 inkings")
  expect tab.texts(css(".score")) == List.filled(3, "99.7% right")
  expect tab.texts(css("tbody tr")) == ["Stroke 24 Cut away before the indigo 1.2 cm²"]
  tab.click("Stroke 24")
  expect tab.is_visible("The block at Stroke 24") and tab.is_visible("Save this print")
}
