import test_tabs { BrowserTab, css, wait }
import ../rehearsal { Place }
import ../support/at_the_bench {
  bare_lino, color_in, dab, dab_and_pull, drag_through, land, looks_carved, open_bench, point_at,
  slide,
}
import ../support/maguey_places { ground, moved, sky, sun }
import ../support/own_pictures { drawn }
import ../support/saves { open_save, save_of, saved_journal, saved_strokes }

with test_tabs

test "a stroke stops at the lines until that's switched off" {
  tab = open_bench()
  tab.click("Hints")
  expect not looks_carved(tab, sun)
  drag_through(tab, [sun, sky])
  expect looks_carved(tab, sun) and color_in(tab, "#block", sky) == bare_lino
  tab.click("Stop at the lines")
  drag_through(tab, [sun, sky])
  expect looks_carved(tab, sky)
}

test "hovering and right-clicking cut nothing, and the target shows the mirror spot" {
  tab = open_bench()
  point_at(tab, sun)
  expect tab.texts(css(".recipe")) == ["Bare paper. Cut it before any ink."]
  ring_x = (tab.attribute(css(".ring"), "cx") else "").to_float() else 0.0
  expect ring_x.is_near(438.5, 1.0)
  point_at(tab, sky)
  expect tab.texts(css(".recipe")) == ["Needs marigold. Cut it after the marigold."]
  point_at(tab, ground)
  expect tab.texts(css(".recipe")) == ["Needs every ink. Never cut it."]
  tab.right_click(css("#block"))
  expect color_in(tab, "#block", ground) == bare_lino and color_in(tab, "#block", sky) == bare_lino
}

test "the chosen gouge sets the width of the cut" {
  tab = open_bench()
  tab.click("Small U")
  drag_through(tab, [sun])
  expect looks_carved(tab, sun) and not looks_carved(tab, moved(sun, 12, 0))
  tab.click("Wide U")
  drag_through(tab, [sun])
  expect looks_carved(tab, moved(sun, 12, 0))
}

test "the chalk marks only what's due, and can be rubbed off" {
  tab = open_bench()
  expect color_in(tab, "#block", sun) != bare_lino and color_in(tab, "#block", sky) == bare_lino
  tab.click("Chalk what to cut")
  expect color_in(tab, "#block", sun) == bare_lino
}

test "a late second finger cuts nothing, and an interrupted stroke doesn't go on" {
  tab = open_bench()
  tab.click("Stop at the lines")
  land(tab, sun)
  wait(200ms)
  land(tab, ground, finger: 2)
  slide(tab, moved(ground, 0, 5), finger: 2)
  tab.cancel_touch()
  point_at(tab, ground)
  expect looks_carved(tab, sun) and color_in(tab, "#block", ground) == bare_lino
}

test "the keyboard carves while the tool is down, and losing the focus lifts it" {
  tab = open_bench()
  for label in ["Hints", "Stop at the lines", "Small U"] { tab.click(label) }
  middle = Place { x: 300, y: 300 }
  for key in ["up", "up", "space", "left", "left"] { tab.press_in(css(".block"), key) }
  expect looks_carved(tab, moved(middle, -20, -20)) and not looks_carved(tab, middle)
  tab.focus("Small U")
  for key in ["down", "down"] { tab.press_in(css(".block"), key) }
  expect not looks_carved(tab, moved(middle, 0, 20))
}

test "Shift makes the arrows fine, and two Spaces make one stroke" {
  set_time_limit(120s)
  tab = open_bench()
  tab.click("V-gouge")
  for key in ["up", "shift+left", "shift+left", "shift+left", "space", "right", "space"] {
    tab.press_in(css(".block"), key)
  }

  (from, to) = (Place { x: 294, y: 290 }, Place { x: 304, y: 290 })
  expect saved_journal(tab) == [:transfer, :cut(:veiner, true, from), :drag(to)]
  expect tab.texts(css(".hint"))[0].starts_with("Stroke 1 lost 5 mm² on every sheet.")
}

test "the keys do nothing to the block while the fresh print lies over it" {
  set_time_limit(120s)
  tab = open_bench()
  dab_and_pull(tab, 1)
  for key in ["up", "space", "space", "space"] { tab.press_in(css(".block"), key) }
  wait(1s)
  expect saved_journal(tab) == [:transfer, :roll(dab), :pull] and tab.is_visible("Touch it up")
}

test "a double click on a close-up's Close doesn't cut the block behind it" {
  set_time_limit(120s)
  tab = open_bench()
  tab.click("Look at sheet 1")
  tab.double_click("Close")
  expect saved_strokes(tab) == 0
}

table Cover | opener: Str       | closer: Str {
  button    | "Look at sheet 1" | "dialog button.end"
  backdrop  | "Look at sheet 1" | "dialog"
  pictures  | "Pictures"        | ".heading button"
}

test "whatever gives way to the block, the rest of a double click or tap on it cuts nothing" {
  set_time_limit(180s)
  tab = open_bench()
  tab.resize(1920, 1080)
  block = tab.bounding_box(css("#block"))
  for cover in Cover.all {
    for is_touch in [false, true] {
      tab.click(cover.opener)
      wait(1s)

      // This is in the button, or just outside the dialog.
      box = tab.bounding_box(css(cover.closer))
      (x, y) = (if cover == :backdrop { -5.0 } else { 10.0 }, 10.0)
      (block_x, block_y) = (box.x + x - block.x, box.y + y - block.y)
      if is_touch {
        tab.finger_down(css(cover.closer), x, y)
        tab.finger_up()
        wait(200ms)
        tab.finger_down(css("#block"), block_x + 6.0, block_y + 6.0)
        tab.finger_up()
      } else {
        tab.point_at(css(cover.closer), x, y)
        tab.double_click(css(cover.closer))
        tab.point_at(css("#block"), block_x, block_y)
      }

      wait(1s)
      expect (cover, is_touch, saved_strokes(tab)) == (cover, is_touch, 0)
    }
  }

  // On the block itself, both halves count.
  tab.double_click(css("#block"))
  expect saved_strokes(tab) == 2
}

test "Space cuts nothing once the mouse has taken the gouge off the block" {
  set_time_limit(120s)
  tab = open_bench()
  drag_through(tab, [sun])
  tab.hover("Small U")
  tab.press("space")
  tab.focus("Small U")
  expect saved_strokes(tab) == 1
}

test "a key only lowers a tool that's shown, and the browser's shortcuts do nothing to it" {
  set_time_limit(180s)
  tab = open_bench()
  for work in ["Carve", "Print"] {
    tab.click(work)
    for key in ["space", "shift+space", "enter", "left", "shift+down"] {
      tab.press_in(css(".block"), key)
      tab.focus("Hints")
      expect (work, key, saved_journal(tab)) == (work, key, [:transfer])
    }

    for key in ["alt+left", "meta+down", "ctrl+up", "ctrl+space", "alt+space", "meta+space"] {
      tab.press_in(css(".block"), "up")
      before = tab.attribute(css(".tool"), "transform")
      tab.press(key)
      expect (work, key, tab.attribute(css(".tool"), "transform")) == (work, key, before)
      tab.focus("Hints")
      expect (work, key, saved_journal(tab)) == (work, key, [:transfer])
    }
  }

  // The first Space shows the tool, and the next lowers it.
  for key in ["space", "space", "space"] { tab.press_in(css(".block"), key) }
  expect saved_journal(tab) == [:transfer, :roll(Place { x: 300, y: 300 })]
}

// A Place can't be this far off the block.
fn flick(tab: BrowserTab, points: [(F64, F64)]) {
  scale = tab.bounding_box(css("#block")).width / 600.0
  for index, (x, y) in points {
    tab.point_at(css("#block"), x * scale, y * scale)
    if index == 0 { tab.pointer_down() }
  }

  tab.pointer_up()
}

test "a flick off the block cuts straight, going out or coming back" {
  set_time_limit(120s)
  tab = open_bench()
  tab.resize(1920, 800)
  for label in ["Hints", "Stop at the lines"] { tab.click(label) }
  going_out: List<(F64, F64)> = [(300, 300), (900, 540)]
  flick(tab, each(going_out, [(300, 100), (900, 100), (900, 540), (300, 300)]))
  for is_reloaded in [false, true] {
    if is_reloaded {
      tab.reload()
      tab.click("Hints")
    }

    expect looks_carved(tab, Place { x: 590, y: 416 })
    expect color_in(tab, "#block", Place { x: 590, y: 466 }) == bare_lino
  }
}

test "a flick off the block rolls straight" {
  set_time_limit(120s)
  tab = open_bench()
  tab.resize(1920, 800)
  for label in ["Chalk what to cut", "Ready to print"] { tab.click(label) }
  flick(tab, [(300, 300), (900, 540)])

  // At this column, the roller's ends pass 68 spots above and below the line.
  inked = [344, 352, 480, 488].map(y => color_in(tab, "#block", Place { x: 590, y }) != bare_lino)
  expect inked == [false, true, true, false]
}

// If its height changed, a page that's scrolled to the bottom would slide under the gouge.
test "in any window, the page keeps its height whichever area the tool is over" {
  set_time_limit(180s)

  // These inks have the longest names, and the five bands need from none of them to all.
  picture = drawn("bands", [:yellow, :marigold, :turquoise, :indigo], (x, _) => x / 120)
  tab = open_save(save_of([:transfer], picture: picture))
  for width in [320, 390, 680, 683, 715, 801, 1050, 1280] {
    tab.resize(width, 650)
    tab.hover("Small U")
    height = tab.bounding_box(css(".bench")).height
    for x in 60..600 by 120 {
      point_at(tab, Place { x, y: 300 })
      expect (width, x, tab.bounding_box(css(".bench")).height) == (width, x, height)
    }
  }
}
