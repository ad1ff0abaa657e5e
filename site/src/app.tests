import test_tabs { TestColor, css, open_tab, role, wait }

with test_tabs

test "the first screen offers three pictures" {
  tab = open_tab("/")
  expect tab.texts(css(".choice strong")) == ["Maguey", "Colibrí", "Calavera"]
  expect tab.texts(css(".choice small")) == ["2 inks", "3 inks", "4 inks"]

  // The maguey's frame is indigo over marigold.
  expect tab.color_at(css("canvas[aria-label=Maguey]"), 2, 2)
    == TestColor { r: 34, g: 37, b: 68, a: 255 }
}

test "the tracing only transfers when it's face down" {
  tab = open_tab("/")
  tab.click("Print Maguey")
  tab.click("Flip the tracing")
  tab.click("Flip the tracing")
  tab.click("Rub it down")
  wait(1s)
  expect tab.has_text(role(:status), "Nothing came off")
  expect tab.texts(css("[aria-current=step]")) == ["Transfer"]
  tab.click("Flip the tracing")
  tab.click("Rub it down")
  wait(1s)
  expect tab.texts(css("[aria-current=step]")) == ["marigold"]
}
