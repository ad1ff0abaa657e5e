import test_tabs { BrowserTab, TestFile, becomes_true, css }
import ../grid { spot_at }
import ../old_saves { played_back }
import ../rehearsal { Place }
import ../sheet { Sheet }
import ../support/at_the_bench { marigold }
import ../support/maguey_places { ground, moved, sky, sun }
import ../support/png_file { Png }
import ../support/saves { open_save }

with test_tabs

fn save_sheet(tab: BrowserTab, number: Int) -> TestFile {
  earlier = tab.downloads().size
  tab.click(css("[role=tab]", showing: "Sheet {number}"))
  tab.click("Save this print")
  expect becomes_true(10s, () => tab.downloads().size > earlier)
  tab.downloads()[earlier]
}

// Where a picture isn't this sheet on 48 pixels of bare paper, with nothing showing through.
fn differences(picture: Png, sheet: Sheet) -> List<(Int, Int)> {
  var found = List<(Int, Int)>()
  for y in 0..picture.height {
    for x in 0..picture.width {
      is_margin = not (48 <= x < 648 and 48 <= y < 648)
      color = if is_margin { paper } else { sheet.color_at(spot_at(x - 48, y - 48)) }
      if picture.pixel(x, y) != [u8(color.red), u8(color.green), u8(color.blue), 255] {
        found.push((x, y))
      }
    }
  }

  found
}

// The browser plays the save back with its own arithmetic, so this checks that too.
test "a saved print has every pixel of its own sheet, and only a caption besides" {
  set_time_limit(180s)
  (name, save) = each(("maguey", old_saves.maguey), ("calavera", old_saves.calavera))
  rehearsal = played_back(save)
  tab = open_save(save)
  for index, sheet in rehearsal.edition.sheets {
    file = save_sheet(tab, index + 1)
    expect file.name == "{name}-{index + 1}.png"
    picture = png_file.decode(file.body)
    expect (picture.width, picture.height) == (696, 696)
    caption = differences(picture, sheet)
    expect caption.first_where(((x, y)) => x < 40 or y < 650) is none
    expect caption.size > 100
  }
}

// The color that a place on the block has printed.
fn printed(picture: Png, place: Place) -> (Int, Int, Int) {
  pixel = picture.pixel(48 + 599 - place.x, 48 + place.y)
  (pixel[0], pixel[1], pixel[2])
}

// The sun was cut first, the sky after sheet 1's marigold, and this ground after its indigo.
test "saved prints mirror the block, and show the cuts that came between them" {
  set_time_limit(120s)
  tab = open_save(old_saves.maguey)
  first = png_file.decode(save_sheet(tab, 1).body)
  second = png_file.decode(save_sheet(tab, 2).body)
  places = [sun, sky, moved(ground, 15, 40)]
  (bare, dark) = (at_the_bench.paper, at_the_bench.indigo_over_marigold)
  expect places.map(it => printed(first, it)) == [bare, marigold, dark]
  expect places.map(it => printed(second, it)) == [bare, bare, marigold]
}
