// A save is a journal of gestures, so what it means depends on the gouges, the roller, the pictures
// and the stop at the lines. These tests pin what the page has always played one back to.
//
// If one fails, a change would alter blocks that people have already cut, and might put lino back.
// So don't edit the saves or the figures. Add a new gouge, picture or act, and leave the old one.
import codec
import crc { crc32 }
import json { Json }
import ./grid { side, spot_count }
import ./picture { Picture }
import ./rehearsal { Act, Place, Rehearsal }
import ./sheet { Sheet }
import ./support/maguey_places
import ./tools { Gouge }

// Between them, these use every gouge with and without the guide, go off the block, roll in every
// direction, and print out of order. The hummingbird is left half done, with wet ink on its block.
pub const maguey: Str = embed "old_saves/maguey.json"
pub const hummingbird: Str = embed "old_saves/hummingbird.json"
pub const calavera: Str = embed "old_saves/calavera.json"

data Save is Json { picture: Picture, journal: List<Act> }

pub fn played_back(text: Str) -> Rehearsal {
  save = json.try_decode<Save>(text) else panic("an old save can still be read")
  Rehearsal(save.picture, journal: save.journal)
}

fn checksum(bytes: [u8]) -> Text { crc32(0, bytes).hex(8) }

// The checksum covers which stroke took each spot, and whether it's wet.
fn block_of(rehearsal: Rehearsal) -> Text {
  block = rehearsal.edition.block
  var bytes = List<u8>(), carved = 0, wet = 0
  for spot in 0..spot_count {
    bytes.put_be16(u16(block.carved_by(spot) else 0))
    bytes.push(if block.is_wet(spot) { 1 } else { 0 })
    if block.is_carved(spot) { carved += 1 }
    if block.is_wet(spot) { wet += 1 }
  }

  "{carved} carved, {wet} wet, {checksum(bytes)}"
}

// Each pull's inking and ink, and a checksum of what every spot met.
fn pulls_of(sheet: Sheet) -> Text {
  pulls = sheet.impressions.map(it => {
    "{it.inking} {it.ink.name} {checksum(it.contacts.map(contact => u8(Int(contact))))}"
  })

  pulls.join(", ")
}

test "an old maguey plays back to the same block and sheets" {
  rehearsal = played_back(maguey)
  expect block_of(rehearsal) == "47195 carved, 0 wet, 11719a8a"
  expect rehearsal.edition.sheets.map(pulls_of) == [
    "1 marigold ce07d756, 4 indigo 4c058e37",
    "2 marigold e39e93c3, 5 indigo 8e10a632",
    "3 marigold 2d7c9867, 6 indigo 9d90f3d8",
  ]
}

test "an old hummingbird plays back to the same block, sheets and roller" {
  rehearsal = played_back(hummingbird)
  expect block_of(rehearsal) == "20789 carved, 89953 wet, 6eaccc22"
  expect rehearsal.edition.ink == :turquoise
  expect rehearsal.edition.sheets.map(pulls_of)
    == ["1 yellow 14b25eb3, 4 turquoise 578e9ec3", "2 yellow 14b25eb3", "3 yellow 14b25eb3"]
}

test "an old calavera plays back to the same block and sheets" {
  rehearsal = played_back(calavera)
  expect block_of(rehearsal) == "46810 carved, 0 wet, 531c8885"
  expect rehearsal.edition.sheets.map(pulls_of) == [
    "1 pink cb0163dc, 2 yellow cb0163dc, 5 marigold 94893404, 10 black 4169dd63",
    "3 yellow cb0163dc, 6 marigold fce3a4cf, 8 pink 18f495dd, 11 black 4169dd63",
    "4 yellow cb0163dc, 7 marigold fce3a4cf, 9 pink 18f495dd, 12 black 5f9b9b67",
  ]
}

// The target is a byte for each spot of the paper, which says how many of the inks it needs.
test "a picture of one's own is read as it was first saved" {
  tones = codec.base64(List.filled_by(spot_count, spot => u8(spot % side / 200)))
  save = `{"picture":{"own":{"title":"Tía","design":{"inks":["pink","black"],"tones":"?"}}},`
    + `"journal":["transfer",{"cut":["wide",true,{"x":400,"y":300}]}]}`
  rehearsal = played_back(save.replace("?", tones))
  expect rehearsal.picture.title() == "Tía"
  expect [199, 200, 400].map(spot => rehearsal.design.inks_at(spot).list())
    == [[], [:pink], [:pink, :black]]

  // That's the half of the gouge's circle that's on bare paper, with its middle column.
  expect block_of(rehearsal).starts_with("523 carved")
}

test "a touch-up is read as it was first saved" {
  save = `{"picture":"maguey","journal":["transfer",{"roll":{"x":120,"y":300}},"pull","touch_up"]}`
  expect played_back(save).edition == maguey_places.rehearsed(maguey_places.one_sheet).edition
}

// Three saves touch only some of the lines, and someone's stroke may have stopped at any of them.
fn picture_of(picture: Picture) -> Text {
  design = picture.design()
  "{design.inks.map(ink => "{ink.name}").join(" ")} {checksum(design.tones)}"
}

test picture_of {
  :maguey      => "marigold indigo f2ddf8d9"
  :hummingbird => "yellow turquoise indigo 65a7b24e"
  :calavera    => "yellow marigold pink black 7cd48d66"
}

// Short guided strokes all over a block, so that many start just in or out of the guide's reach.
// Each of the rounds gets its share, since the guide looks for what's due.
fn stippled(picture: Picture, gouge: Gouge) -> Text {
  var rehearsal = Rehearsal(picture, journal: [:transfer])
  rounds = rehearsal.design.inks.size
  for round in 0..rounds {
    for y in 19 * round..side by 19 * rounds {
      for x in y % 23..side by 23 {
        rehearsal.perform(:cut(gouge, true, Place { x, y }))
        rehearsal.perform(:drag(Place { x: x + 7, y: y - 4 }))
      }
    }

    for act in maguey_places.whole_stack { rehearsal.perform(act) }
  }

  block_of(rehearsal)
}

test stippled {
  :maguey, :wide        => "347165 carved, 0 wet, b8334eb1"
  :maguey, :sweep       => "360000 carved, 0 wet, da703c93"
  :hummingbird, :veiner => "22677 carved, 0 wet, a269c60b"
  :calavera, :small     => "139077 carved, 0 wet, 74cb1e23"
}
