import test_tabs { css, role, wait }
import ../rehearsal { Place }
import ../support/at_the_bench {
  color_in, drag_through, hang_up, looks_carved, marigold, open_bench, paper, print_stack, printed,
}
import ../support/maguey_places { ground, moved, sky, sun }

with test_tabs

test "a pull prints the block's mirror image on one sheet" {
  tab = open_bench()
  drag_through(tab, [sun])
  tab.click("Ready to print")
  expect tab.is_disabled("Pull sheet 1")
  expect tab.texts(css(".tally")) == ["Still dry: 398.9 cm²"]
  tab.click("Roll the whole block")
  expect tab.texts(css(".tally")) == ["Inked all over"]
  expect color_in(tab, "#block", sky) == (221, 136, 28)
  expect looks_carved(tab, sun)
  tab.click("Pull sheet 1")
  wait(2s)
  expect printed(tab, "The fresh print", sun) == paper
  expect printed(tab, "The fresh print", sky) == marigold
  hang_up(tab)
  expect printed(tab, "Sheet 1", sun) == paper
  expect printed(tab, "Sheet 1", Place { x: 599 - sun.x, y: sun.y }) == marigold
  expect printed(tab, "Sheet 2", sky) == paper
  expect tab.texts(css(".option small")) == ["On 1 of 3 sheets", "On 0 of 3 sheets"]
  expect tab.is_disabled("Pull sheet 2")
}

test "only what the roller went over prints, and changing ink wipes the block" {
  tab = open_bench()
  tab.click("Ready to print")
  tab.click("Roll the whole block")
  tab.click("indigo ink")
  expect tab.is_disabled("Pull sheet 1")
  tab.click("marigold ink")
  drag_through(tab, [sky, ground])
  tab.click("Pull sheet 1")
  hang_up(tab)
  expect printed(tab, "Sheet 1", moved(sky, 0, 100)) == marigold
  expect printed(tab, "Sheet 1", sun) == paper
}

test "after the stack it's time to carve, but a double click on the fresh print cuts nothing" {
  tab = open_bench()
  tab.click("Stop at the lines")
  tab.click("Ready to print")
  tab.click("Roll and pull the whole stack")
  left_to_cut = tab.texts(css(".tally"))
  tab.double_click(css(".fresh"))
  wait(1s)
  expect tab.count(css(".fresh")) == 0 and tab.texts(css(".tally")) == left_to_cut
  expect not tab.has_text(css(".coach"), "Stroke 1")
  expect tab.is_visible("Wide U") and tab.texts(css("[aria-current=step]")) == ["indigo"]
}

test "a sheet can be taken down and put back" {
  tab = open_bench()
  print_stack(tab)
  tab.click("Look at sheet 3")
  expect color_in(tab, "dialog canvas", sky) == marigold
  tab.press("escape")
  expect tab.count(role(:dialog)) == 0
}
