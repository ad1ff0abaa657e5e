import test_tabs { BrowserTab, css, wait }
import ../rehearsal { Place }
import ../support/at_the_bench {
  color_in, drag_through, hang_up, let_maestra_cut, looks_carved, on_screen, open_bench, paper,
  point_at, print_sheet, print_stack, print_the_rest, roll_and_pull,
}
import ../support/maguey_places { ground, sky, sun }
import ../support/saves { saved_journal }

with test_tabs

fn looks_red(tab: BrowserTab, place: Place) -> Bool {
  (red, green, _) = color_in(tab, "#block", place)
  red - green > 50
}

// One touch of the wide U takes a disc of 1,009 spots, or just over 1.1 cm².
test "cutting ahead of the stack is reported for just the sheets that it costs" {
  tab = open_bench()
  tab.click("Ready to print")
  print_sheet(tab, 1)
  tab.click("Carve")
  expect tab.has_text(css(".instruction"), "cut away all that stays bare paper")
  drag_through(tab, [sky])
  wait(1s)
  expect tab.has_text(css(".hint"), "Stroke 1 lost 1.2 cm² on sheets 2 and 3.")
  expect tab.texts(css(".lost")) == ["", "1.2 cm² lost", "1.2 cm² lost"]
  tab.click("Look at sheet 2")
  expect color_in(tab, "dialog canvas", Place { x: 599 - sky.x, y: sky.y }) != paper
  expect color_in(tab, "dialog canvas", sky) == paper
}

test "a good cut gets no hint, and hints can be turned off" {
  tab = open_bench()
  drag_through(tab, [sun])
  expect tab.count(css(".hint")) == 0 and looks_carved(tab, sun)
  drag_through(tab, [sky])
  expect tab.count(css(".hint")) == 1 and looks_red(tab, sky)
  tab.click("Hints")
  wait(1s)
  expect tab.count(css(".hint")) == 0 and looks_carved(tab, sky)
  expect tab.texts(css(".lost")) == ["", "", ""]
}

test "the roller's miss shows on its sheet, and only a slip is red on the block" {
  set_time_limit(120s)
  tab = open_bench()
  let_maestra_cut(tab)
  tab.click("Ready to print")
  drag_through(tab, [Place { x: 100, y: 20 }, Place { x: 100, y: 580 }])
  tab.click("Pull sheet 1")
  hang_up(tab)
  print_the_rest(tab)
  let_maestra_cut(tab)
  wait(2s)
  expect looks_carved(tab, sky) and tab.texts(css(".lost")) == ["233.7 cm² lost", "", ""]
  slip = Place { x: 540, y: 530 }
  drag_through(tab, [slip])
  expect looks_red(tab, slip) and looks_carved(tab, sky)
}

test "a stroke's hint agrees with each sheet's label, and its red outlasts the ink and a reload" {
  set_time_limit(120s)
  tab = open_bench()
  let_maestra_cut(tab)
  tab.click("Ready to print")
  print_sheet(tab, 1)
  for label in ["Carve", "Sweep"] { tab.click(label) }
  drag_through(tab, [Place { x: 530, y: 160 }, Place { x: 530, y: 260 }])
  wait(1s)
  expect tab.has_text(css(".hint"), "lost 40 mm² on sheet 1. That area still needed indigo.")
  expect tab.has_text(css(".hint"), "lost 12.7 cm² on sheets 2 and 3.")
  expect tab.texts(css(".lost")) == ["40 mm² lost", "12.7 cm² lost", "12.7 cm² lost"]
  tab.click("Ready to print")
  print_the_rest(tab)
  tab.reload()
  expect looks_red(tab, sky) and looks_carved(tab, sun)
}

test "printing too soon, or with the wrong ink, gets a warning first" {
  tab = open_bench()
  tab.click("Ready to print")
  expect tab.has_text(css(".hint"), "is still waiting to be cut")
  tab.click("indigo ink")
  expect tab.has_text(css(".hint"), "The plan has marigold before indigo.")
}

test "the next round's instruction shows the color to keep, and names the ink to come" {
  tab = open_bench()
  print_stack(tab)
  expect tab.has_text(css(".instruction"), "will print indigo.")
  style = tab.attribute(css(".instruction .swatch"), "style") else ""
  expect style.contains("rgb(250, 165, 54)")
}

test "once the stack has caught up on an ink, its lino is cut before the next ink is finished" {
  set_time_limit(120s)
  tab = open_bench()
  let_maestra_cut(tab)
  tab.click("Ready to print")
  for ink in ["marigold", "indigo"] {
    tab.click("{ink} ink")
    print_sheet(tab, 1)
  }

  tab.click("marigold ink")
  print_the_rest(tab)
  expect tab.texts(css(".tally")) == ["Left to cut: 177.2 cm²"]
  expect tab.texts(css(".instruction"))
    == ["Cut away all that stays this color: What's left standing will print indigo."]
  style = tab.attribute(css(".instruction .swatch"), "style") else ""
  expect style.contains("rgb(250, 165, 54)")
  let_maestra_cut(tab)
  expect tab.texts(css(".instruction"))
    == ["Tidy up if you need to, but finish the indigo before you cut any further."]
}

test "pulling the whole stack says once what happened to every sheet" {
  set_time_limit(120s)
  tab = open_bench()
  print_stack(tab)
  expect tab.texts(css(".hint")) == [
    "53.8 cm² of every sheet took marigold that it shouldn't have, because that lino was still standing.",
  ]
}

test "pulling the whole stack gives each sheet its own report" {
  set_time_limit(120s)
  tab = open_bench()
  let_maestra_cut(tab)
  tab.click("Ready to print")
  print_sheet(tab, 1)
  for label in ["indigo ink", "Roll and pull the whole stack"] { tab.click(label) }
  expect tab.texts(css(".hint")) == [
    "The indigo went on before the whole stack had marigold, "
      + "so 177.2 cm² of sheet 1 took it from lino that has to stand for now. "
      + "On sheets 2 and 3, the indigo went on too soon, before the marigold.",
  ]
}

test "the rest of the stack is named even if it's one sheet, and the next pull stands alone" {
  set_time_limit(120s)
  tab = open_bench()
  for label in ["Ready to print", "indigo ink"] { tab.click(label) }
  for sheet in 1..=2 { print_sheet(tab, sheet) }

  tab.click("Roll and pull the rest")
  expect tab.texts(css(".hint")) == [
    "On sheet 3, the indigo went on too soon, before the marigold. "
      + "53.8 cm² of sheet 3 took indigo that it shouldn't have, because that lino was still standing.",
  ]
  hang_up(tab)
  tab.click("Ready to print")
  roll_and_pull(tab, 1)
  expect tab.texts(css(".hint")) == [
    "53.8 cm² of sheet 1 took marigold that it shouldn't have, because that lino was still standing.",
  ]
}

test "a press cuts only where it's made, after scrolling down to read a long hint" {
  set_time_limit(120s)
  tab = open_bench()
  tab.click("Ready to print")
  print_sheet(tab, 1)
  for label in ["indigo ink", "Roll and pull the whole stack"] { tab.click(label) }
  hang_up(tab)
  tab.scroll_by(css(".instruction"), 0, 500)
  wait(1s)
  top = tab.bounding_box(css("#block")).y
  (x, y) = on_screen(tab, "#block", sky)
  tab.point_at(css("#block"), x, y)
  tab.pointer_down()

  // The hand trembles by a pixel, wherever the block is now.
  tab.point_at(css("#block"), x + 1.0, y + top - tab.bounding_box(css("#block")).y)
  tab.pointer_up()
  expect saved_journal(tab).last()?.place()?.y == sky.y
}

// However far a page is scrolled, it can only slide under the hand if its height changes.
test "in any window, lowering a tool hides the hint but keeps the page's height" {
  set_time_limit(180s)
  tab = open_bench()
  tab.click("Ready to print")
  print_sheet(tab, 1)
  for label in ["Carve", "Sweep"] { tab.click(label) }
  for index, (width, height) in [(1280, 800), (900, 700), (360, 640)] {
    tab.resize(width, height)
    for work in ["Carve", "Print"] {
      // A cut here costs sheet 1 less than the others, so its hint is long.
      tab.click("Carve")
      drag_through(tab, [
        Place { x: 150 + 150 * index, y: if work == "Carve" { 280 } else { 360 } },
      ])
      tab.click(work)
      before = tab.bounding_box(css(".bench")).height
      expect tab.texts(css(".hint")).size == 1
      point_at(tab, ground)
      tab.pointer_down()
      expect (width, work, tab.bounding_box(css(".bench")).height) == (width, work, before)
      expect tab.texts(css(".hint")) == []
      tab.pointer_up()
    }
  }
}
