// Several fingers on the block, on a phone. views/block_view.tests has the mouse and the keyboard.
import test_tabs { BrowserTab, css, wait }
import ./rehearsal { Act, Place }
import ./support/at_the_bench { land, looks_carved, open_bench, point_at, slide }
import ./support/maguey_places
import ./support/saves { saved_journal }

with test_tabs

// The 82 mm² below is for a finger in column 259. One in column 260 would lose 84 mm².
const left = Place { x: 259, y: 300 }
const right = Place { x: 340, y: 300 }
const far_left = Place { x: 140, y: 300 }
const far_right = Place { x: 460, y: 300 }

fn open_phone() -> BrowserTab {
  tab = open_bench()
  tab.resize(390, 800)
  tab
}

fn pinch(tab: BrowserTab, gap: Duration) {
  land(tab, left)
  wait(gap)
  land(tab, right, finger: 2)
  slide(tab, far_left)
  slide(tab, far_right, finger: 2)
  for finger in [1, 2] { tab.finger_up(finger: finger) }
  wait(1s)
}

test "a pinch neither cuts nor inks, and a tap after it is the first stroke" {
  set_time_limit(120s)
  tab = open_phone()
  for work in ["Print", "Carve"] {
    tab.click(work)
    before = tab.texts(css(".tally"))
    pinch(tab, 80ms)
    expect saved_journal(tab) == [:transfer] and tab.texts(css(".tally")) == before
    expect not looks_carved(tab, left) and tab.texts(css(".lost")) == ["", "", ""]
  }

  land(tab, left)
  tab.finger_up()
  expect saved_journal(tab) == [:transfer, :cut(:wide, true, left)]
  expect tab.has_text(css(".hint"), "Stroke 1 lost")
}

test "a second finger that comes late is ignored, and the first one cuts" {
  set_time_limit(120s)
  tab = open_phone()
  pinch(tab, 400ms)
  expect tab.texts(css(".hint"))[0].starts_with("Stroke 1 lost 82 mm² on every sheet")
  expect saved_journal(tab).filter_map(act => act.place()).all(place => place.x <= left.x)
}

type Sequel = spread | first_lifts | second_lifts | third_joins | second_lands_again

// What two fingers go on to do. All of it is away from the first one's row.
fn carry_on(tab: BrowserTab, sequel: Sequel) {
  (below, further) = (Place { x: 400, y: 450 }, Place { x: 400, y: 550 })
  match sequel {
    :spread => {
      slide(tab, below, finger: 2)
      for finger in [1, 2] { tab.finger_up(finger: finger) }
    }
    :first_lifts => {
      tab.finger_up()
      wait(400ms)
      slide(tab, below, finger: 2)
      tab.finger_up(finger: 2)
    }
    :second_lifts => {
      tab.finger_up(finger: 2)
      wait(400ms)
      tab.finger_up()
    }
    :third_joins => {
      land(tab, below, finger: 3)
      wait(400ms)
      for finger in [3, 2, 1] { tab.finger_up(finger: finger) }
    }
    :second_lands_again => {
      tab.finger_up(finger: 2)
      wait(400ms)
      land(tab, further, finger: 2)
      wait(400ms)
      for finger in [2, 1] { tab.finger_up(finger: finger) }
    }
  }
}

test "whatever fingers do, the first works just if it was alone for 150 ms, and nothing is put back" {
  set_time_limit(180s)
  work = each("Carve", "Print")
  tab = open_phone()
  for label in ["Hints", "V-gouge", "Stop at the lines", work] { tab.click(label) }
  var y = 20
  for gap in [0ms, 150ms, 151ms, 400ms] {
    for sequel in Sequel.all {
      wait(1s)
      (start, end) = (Place { x: 100, y }, Place { x: 200, y })
      (before, tally) = (saved_journal(tab), tab.texts(css(".tally")))
      land(tab, start)
      slide(tab, end)
      wait(gap)
      has_shown = tab.texts(css(".tally")) != tally or looks_carved(tab, start)
      land(tab, Place { x: 400, y: 500 }, finger: 2)
      carry_on(tab, sequel)
      acts = saved_journal(tab)[before.size..]
      if gap <= 150ms {
        expect (gap, sequel, has_shown, acts.size) == (gap, sequel, false, 0)
      } else {
        first: Act = if work == "Carve" { :cut(:veiner, false, start) } else { :roll(start) }
        expect (gap, sequel, acts.first(), acts.last()) == (gap, sequel, first, Act.drag(end))
        expect acts[1..].all(act => act is :drag(place) and place.y == y)
      }

      y += 10
    }
  }
}

test "a tap, a mouse and the keyboard don't wait, and two quick taps both cut" {
  set_time_limit(120s)
  tab = open_phone()
  tab.click("Hints")
  wait(1s)
  for place in [left, right] {
    land(tab, place)
    tab.finger_up()
    expect saved_journal(tab).last() == :cut(:wide, true, place)
  }

  // Fingers that land while the mouse is down don't stop its stroke.
  point_at(tab, far_left)
  tab.pointer_down()
  expect looks_carved(tab, far_left)
  pinch(tab, 0ms)
  point_at(tab, far_right)
  tab.pointer_up()
  expect saved_journal(tab)[3..] == [:cut(:wide, true, far_left), :drag(far_right)]
  point_at(tab, maguey_places.sun)
  tab.press_in(css(".block"), "space")
  expect looks_carved(tab, maguey_places.sun)
}

test "a finger that's interrupted before its cut shows cuts nothing, and the next one works" {
  set_time_limit(120s)
  tab = open_phone()
  land(tab, left)
  if each(true, false) {
    tab.cancel_touch()
  } else {
    tab.click("Print")
    wait(1s)
    tab.finger_up()
  }

  wait(1s)
  expect saved_journal(tab) == [:transfer]
  land(tab, right)
  tab.finger_up()
  expect saved_journal(tab).filter_map(act => act.place()) == [right]
}

test "a finger that lifts behind a dialog, after the page has scrolled, cuts no more and is gone" {
  set_time_limit(120s)
  tab = open_phone()
  land(tab, left)
  tab.click("Look at sheet 1")
  wait(1s)
  tab.finger_up()
  tab.press("escape")
  wait(1s)
  land(tab, right)
  tab.finger_up()
  expect saved_journal(tab).filter_map(act => act.place()) == [left, right]
}
