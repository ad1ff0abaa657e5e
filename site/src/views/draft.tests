import test_tabs { BrowserTab, css, open_tab, role, wait }
import ../picture { Picture }
import ../support/at_the_bench {
  choose_file, drag_through, in_target, indigo_over_marigold, looks_carved, marigold, open_bench,
  paper, target_bands, three_ink_bands, transfer,
}
import ../support/maguey_places { sun }
import ../support/own_pictures { bands_png, black_png, rectangles_png, sideways_jpg }
import ../support/saves { save_of, store_save, stored_save }

with test_tabs

const dark = indigo_over_marigold

fn drafted(name: Str, bytes: [u8]) -> BrowserTab {
  tab = open_tab("/")
  choose_file(tab, name, bytes)
  tab
}

fn set_level(tab: BrowserTab, ink: Str, level: Int) {
  tab.type("{ink} level", "{level}")
  tab.press("enter")
}

fn levels(tab: BrowserTab) -> List<Text> {
  tab.texts(css(".level .name")).map(ink => {
    expect tab.value("Slide the {ink} level") == tab.value("{ink} level")
    "{ink} {tab.value("{ink} level")}"
  })
}

test "the preview follows the levels, and I can't start while an ink is needed nowhere" {
  set_time_limit(120s)
  tab = drafted("bands.png", bands_png)
  expect tab.texts(css("h1")) == ["bands"] and levels(tab) == ["marigold 210", "indigo 109"]
  expect target_bands(tab) == [paper, marigold, marigold, dark]
  expect [59, 60, 359, 360].map(x => in_target(tab, x, 0)) == [paper, marigold, marigold, dark]
  set_level(tab, "marigold", 200)
  expect target_bands(tab) == [paper, paper, marigold, dark]
  tab.type("Slide the marigold level", "201")
  expect target_bands(tab) == [paper, marigold, marigold, dark]

  // The second time, the level doesn't change, and the field still has to go back to it.
  set_level(tab, "indigo", 230)
  expect levels(tab) == ["marigold 201", "indigo 201"]
  tab.type("Slide the indigo level", "255")
  expect levels(tab) == ["marigold 201", "indigo 201"] and tab.is_enabled("Start this block")

  set_level(tab, "indigo", 0)
  expect tab.is_disabled("Start this block")
  expect tab.texts(css(".draft [role=status]"))
    == ["The indigo is needed nowhere. Raise its level, or choose other inks."]
  set_level(tab, "marigold", 0)
  expect tab.has_text(css(".draft [role=status]"), "The marigold and indigo are needed nowhere.")
}

test "I choose two to four inks, and each change resets the levels" {
  set_time_limit(120s)
  tab = drafted("bands.png", bands_png)
  expect tab.is_disabled("marigold") and tab.is_disabled("indigo")
  set_level(tab, "marigold", 250)
  tab.click("turquoise")
  expect levels(tab) == ["marigold 210", "turquoise 149", "indigo 77"]
  expect target_bands(tab) == three_ink_bands
  tab.click("pink")
  expect tab.texts(css(".level .name")) == ["marigold", "turquoise", "pink", "indigo"]
  expect tab.is_disabled("yellow") and tab.is_disabled("black") and tab.is_enabled("marigold")

  tab.click("Pictures")
  choose_file(tab, "bands.png", bands_png)
  expect levels(tab) == ["marigold 210", "indigo 109"]
}

test "a wide picture is whole and centered, on bare paper" {
  tab = drafted("black.png", black_png)
  for x in [1, 300, 599] {
    expect [0, 149, 150, 449, 450, 599].map(y => in_target(tab, x, y))
      == [paper, paper, dark, dark, paper, paper]
  }
}

test "what's transparent is bare paper, and so is what's too small to cut" {
  set_time_limit(120s)
  tab = drafted("rectangles.png", rectangles_png)
  expect [(53, 53), (152, 53), (301, 300), (450, 300)].map(((x, y)) => in_target(tab, x, y))
    == [dark, paper, dark, paper]
  tab.click("Start this block")
  transfer(tab)
  expect tab.texts(css(".tally strong")) == ["399.0 cm²"]
}

test "a small photo that was taken sideways is upright, and fills the square's height" {
  tab = drafted("sideways.jpg", sideways_jpg)
  expect [149, 150, 449, 450].map(x => in_target(tab, x, 0)) == [paper, marigold, dark, paper]
  expect [149, 150, 449, 450].map(x => in_target(tab, x, 599)) == [paper, marigold, marigold, paper]
}

test "my block is untouched until I start, and then the page asks" {
  set_time_limit(120s)
  tab = open_bench()
  drag_through(tab, [sun])
  save = stored_save(tab)
  tab.click("Pictures")
  for (name, bytes) in [("notes.png", "Cut the sun.".bytes), ("torn.png", bands_png[..40])] {
    choose_file(tab, name, bytes)
    expect tab.texts(css(".own [role=alert]"))
      == ["“{name}” can't be read as a PNG or JPEG picture."]
  }

  choose_file(tab, "bands.png", bands_png)
  for label in ["pink", "Pictures", "Back to your Maguey"] { tab.click(label) }
  expect looks_carved(tab, sun)
  tab.reload()
  expect looks_carved(tab, sun) and stored_save(tab) == save

  tab.click("Pictures")
  choose_file(tab, "bands.png", bands_png)
  tab.click("Start this block")
  expect tab.has_text(role(:dialog), "Your unfinished Maguey and its sheets will be thrown away.")
  tab.click("Cancel")
  expect stored_save(tab) == save
  wait(1s)
  for label in ["Start this block", "Throw it away"] { tab.click(label) }
  expect tab.texts(css("h1")) == ["bands"] and tab.is_visible("Transfer the picture")
}

test "another tab's work doesn't interrupt my choice of inks" {
  set_time_limit(120s)
  tab = drafted("bands.png", bands_png)
  set_level(tab, "marigold", 222)
  for picture in [Picture.maguey, Picture.calavera] {
    store_save(tab, save_of([:transfer], picture: picture))
    expect levels(tab) == ["marigold 222", "indigo 109"]
  }

  tab.click("Start this block")
  expect tab.has_text(role(:dialog), "Your unfinished Calavera")
}
