// Several fingers on the block, on a phone.
import test_tabs { BrowserTab, css, wait }
import ./at_the_bench { land, looks_carved, open_bench, saved_journal, slide }
import ./rehearsal { Act, Place }

with test_tabs

// The ticket's finger was on the edge between columns 259 and 260, and fell in the first.
const left = Place { x: 259, y: 300 }
const right = Place { x: 340, y: 300 }
const far_left = Place { x: 140, y: 300 }
const far_right = Place { x: 460, y: 300 }

fn open_phone() -> BrowserTab {
  tab = open_bench()
  tab.resize(390, 800)
  tab
}

fn pinch(tab: BrowserTab, gap: Duration) {
  land(tab, left)
  wait(gap)
  land(tab, right, finger: 2)
  slide(tab, far_left)
  slide(tab, far_right, finger: 2)
  for finger in [1, 2] { tab.finger_up(finger: finger) }
  wait(1s)
}

test "a pinch neither cuts nor inks, and a tap after it is the first stroke" {
  set_time_limit(120s)
  tab = open_phone()
  for work in ["Print", "Carve"] {
    tab.click(work)
    before = tab.texts(css(".tally"))
    pinch(tab, 80ms)
    expect saved_journal(tab) == [:transfer] and tab.texts(css(".tally")) == before
    expect not looks_carved(tab, left) and tab.texts(css(".lost")) == ["", "", ""]
  }

  land(tab, left)
  tab.finger_up()
  expect saved_journal(tab) == [:transfer, :cut(:wide, true, left)]
  expect tab.has_text(css(".hint"), "Stroke 1 lost")
}

test "a second finger that comes late is ignored, and the first one cuts" {
  set_time_limit(120s)
  tab = open_phone()
  pinch(tab, 400ms)
  expect tab.texts(css(".hint"))[0].starts_with("Stroke 1 lost 82 mm² on every sheet")
  expect saved_journal(tab).filter_map(act => act.place()).all(place => place.x <= left.x)
}
