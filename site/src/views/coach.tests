import test_tabs { css, wait }
import ../at_the_bench { color_in, drag_through, hang_up, looks_carved, open_bench, paper }
import ../maguey_places { sky, sun }
import ../rehearsal { Place }

with test_tabs

// One touch of the wide U takes a disc of 1,009 spots, or just over 1.1 cm².
test "cutting ahead of the stack is reported for just the sheets that it costs" {
  tab = open_bench()
  tab.click("Ready to print")
  tab.click("Roll the whole block")
  tab.click("Pull sheet 1")
  hang_up(tab)
  tab.click("Carve")
  expect tab.has_text(css(".instruction"), "finish the marigold")
  drag_through(tab, [sky])
  wait(1s)
  expect tab.has_text(css(".hint"), "Stroke 1 lost 1.2 cm² on sheets 2 and 3.")
  expect tab.texts(css(".lost")) == ["", "1.2 cm² lost", "1.2 cm² lost"]
  tab.click("Look at sheet 2")
  expect color_in(tab, "dialog canvas", Place { x: 599 - sky.x, y: sky.y }) != paper
  expect color_in(tab, "dialog canvas", sky) == paper
}

test "a good cut gets no hint, and hints can be turned off" {
  tab = open_bench()
  drag_through(tab, [sun])
  expect tab.count(css(".hint")) == 0 and looks_carved(tab, sun)
  drag_through(tab, [sky])
  (red, green, _) = color_in(tab, "#block", sky)
  expect tab.count(css(".hint")) == 1 and red - green > 50
  tab.click("Hints")
  wait(1s)
  expect tab.count(css(".hint")) == 0 and looks_carved(tab, sky)
  expect tab.texts(css(".lost")) == ["", "", ""]
}

test "printing too soon, or with the wrong ink, gets a warning first" {
  tab = open_bench()
  tab.click("Ready to print")
  expect tab.has_text(css(".hint"), "is still waiting to be cut")
  tab.click("indigo ink")
  expect tab.has_text(css(".hint"), "The plan has marigold before indigo.")
}

test "the next round's instruction shows the color to keep, and names the ink to come" {
  tab = open_bench()
  at_the_bench.print_stack(tab)
  expect tab.has_text(css(".instruction"), "will print indigo.")
  style = tab.attribute(css(".instruction .swatch"), "style") else ""
  expect style.contains("rgb(250, 165, 54)")
}
