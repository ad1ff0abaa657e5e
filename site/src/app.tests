import test_tabs { TestColor, css, open_tab, role, wait }
import ./support/at_the_bench { drag_through, hang_up, open_bench, print_stack }
import ./support/maguey_places { sky }

with test_tabs

test "the first screen offers three pictures" {
  tab = open_tab("/")
  expect tab.texts(css(".choice strong")) == ["Maguey", "Colibrí", "Calavera"]
  expect tab.texts(css(".choice small")) == ["2 inks", "3 inks", "4 inks"]

  // The maguey's frame is indigo over marigold.
  expect tab.color_at(css("canvas[aria-label=Maguey]"), 2, 2)
    == TestColor { r: 34, g: 37, b: 68, a: 255 }
}

test "the tracing only transfers when it's face down" {
  tab = open_tab("/")
  tab.click("Print Maguey")
  tab.click("Flip the tracing")
  tab.click("Flip the tracing")
  tab.click("Rub it down")
  wait(1s)
  expect tab.has_text(role(:status), "Nothing came off")
  expect tab.texts(css("[aria-current=step]")) == ["Transfer"]
  tab.click("Flip the tracing")
  tab.click("Rub it down")
  wait(1s)
  expect tab.texts(css("[aria-current=step]")) == ["marigold"]
}

test "every screen fits a phone, and the block is in view when it's needed" {
  set_time_limit(120s)
  tab = open_tab("/")
  tab.resize(360, 640)
  for label in ["Print Maguey", "Flip the tracing", "Rub it down"] {
    expect not tab.overflows_horizontally(css("html"))
    tab.click(label)
  }

  wait(1s)
  expect tab.bounding_box(css("#block")).y >= 0.0
  drag_through(tab, [sky])
  expect not tab.overflows_horizontally(css("html"))
  tab.click("Ready to print")
  tab.click("Roll and pull the whole stack")
  wait(1s)
  expect tab.bounding_box(css(".fresh")).y >= 0.0
  hang_up(tab)
  print_stack(tab)
  expect tab.is_visible("Your edition") and not tab.overflows_horizontally(css("html"))
  expect not tab.overflows_horizontally(css(".patches"))
}

test "random clicks, keys and reloads at the bench break nothing" {
  set_time_limit(180s)
  open_bench().run_random_steps(60)
}

test "a rub that began with the pencil on top transfers nothing" {
  tab = open_tab("/")
  for label in ["Print Maguey", "Rub it down", "Flip the tracing"] { tab.click(label) }
  wait(1s)
  expect tab.texts(css("[aria-current=step]")) == ["Transfer"]
}

test "a rub doesn't go on to transfer the next picture" {
  tab = open_tab("/")
  for label in ["Print Maguey", "Flip the tracing", "Rub it down", "Pictures", "Print Calavera"] {
    tab.click(label)
  }

  wait(1s)
  expect tab.texts(css("[aria-current=step]")) == ["Transfer"]
}

test "whatever is pressed during a rub, it transfers just the tracing that was face down under it" {
  set_time_limit(120s)
  tab = open_tab("/")
  meanwhile: List<List<Text>> = [
    ["Flip the tracing"],
    ["Rub it down"],
    ["Pictures", "Print Maguey"],
    ["Pictures", "Print Maguey", "Flip the tracing"],
  ]
  for is_face_down in [false, true] {
    for labels in meanwhile {
      tab.click("Print Maguey")
      if tab.is_visible("Throw it away") { tab.click("Throw it away") }
      wait(1s)
      if is_face_down { tab.click("Flip the tracing") }
      for label in ["Rub it down"] + labels { tab.click(label) }
      wait(1s)
      is_transferred = is_face_down and not labels.has("Pictures")
      expect (labels, tab.is_visible("Ready to print")) == (labels, is_transferred)
      tab.click("Pictures")
    }
  }
}
