import test_tabs { BrowserTab, css, open_tab, wait }
import ../support/at_the_bench { drag_through, open_bench, point_at, print_stack, transfer }
import ../support/maguey_places { sky, sun }

with test_tabs

fn has_key(tab: BrowserTab) -> Bool {
  tab.texts(css(".red-key")) == ["Red: cut while a sheet still needed ink there."]
}

test "the key shows just while the block has red on it, and moves nothing" {
  set_time_limit(120s)
  tab = open_bench()
  second = open_tab("/")
  drag_through(tab, [sun])
  expect not has_key(tab)
  height = tab.bounding_box(css(".bench")).height
  point_at(tab, sky)
  tab.pointer_down()
  expect has_key(tab) and tab.bounding_box(css(".bench")).height == height
  tab.pointer_up()
  wait(1s)
  expect has_key(second)
  second.close()

  // The red outlasts its hint, a good cut elsewhere and the ink that it lost.
  drag_through(tab, [sun])
  expect has_key(tab) and tab.texts(css(".hint")) == []
  print_stack(tab)
  expect has_key(tab)
  for is_red in [false, true] {
    tab.click("Hints")
    expect has_key(tab) == is_red
  }

  for label in ["Pictures", "Print Maguey", "Throw it away"] { tab.click(label) }
  transfer(tab)
  expect not has_key(tab)
}

test "on a phone, the whole block and the target are in view together while I carve" {
  set_time_limit(120s)
  tab = open_bench(picture: "Calavera")
  tab.resize(390, 800)
  height = tab.bounding_box(css(".bench")).height
  point_at(tab, sky)
  tab.pointer_down()
  boxes = ["#block", "[aria-label='The target']", ".recipe"].map(it => tab.bounding_box(css(it)))
  for box in boxes {
    expect 0.0 <= box.x
      and box.x + box.width <= 390.0
      and 0.0 <= box.y
      and box.y + box.height <= 800.0
  }

  expect not boxes[0].overlaps(boxes[1]) and boxes[0].width > 350.0 and boxes[1].width > 120.0
  expect tab.bounding_box(css(".bench")).height == height
}

const aids: List<Text> = ["Stop at the lines", "Chalk what to cut", "Hints"]

fn is_in_hand(tab: BrowserTab, gouge: Str) -> Bool {
  tab.attribute(gouge, "aria-pressed") == "true"
}

test "the aids and the gouge outlast a block, but not a reload" {
  set_time_limit(120s)
  tab = open_bench()
  tab.click("Sweep")
  expect not tab.is_checked("Stop at the lines") and tab.is_disabled("Stop at the lines")
  tab.click("V-gouge")
  expect tab.is_checked("Stop at the lines") and tab.is_enabled("Stop at the lines")
  for label in aids + ["Pictures", "Print Calavera", "Throw it away"] { tab.click(label) }
  transfer(tab)
  expect aids.filter(aid => tab.is_checked(aid)) == [] and is_in_hand(tab, "V-gouge")
  tab.reload()
  expect aids.all(aid => tab.is_checked(aid)) and is_in_hand(tab, "Wide U")
}
