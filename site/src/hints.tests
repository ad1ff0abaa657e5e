import ./grid { mirror }
import ./ink { Ink }
import ./maguey_places {
  first_round, ground, one_sheet, rehearsed, sky, strip, sun, sweep, whole_stack,
}
import ./newcomer { Steps, awaited }
import ./picture { Picture }
import ./rehearsal { Act, Place }

// One touch of the V-gouge takes three spots by three, which is 1 mm².
fn nick(place: Place) -> Act { :cut(:veiner, false, place) }
fn hint(acts: List<Act>) -> Text { on_last_act(rehearsed(acts)) else "" }

test "a cut at the right time gets no hint" {
  expect hint([nick(sun)]) == "" and hint(whole_stack + [nick(sky)]) == ""
}

test "an early cut gets its size, its sheets and its ink" {
  expect hint([nick(sun), nick(sky)])
    == "Stroke 2 lost 1 mm² on every sheet. That area still needed marigold, and carved lino takes no ink."
  expect hint([:roll_all, :pull, nick(sky)]).contains("on sheets 2 and 3.")
  expect hint([:roll_all, :pull, :roll_all, :pull, nick(sky)]).contains("on sheet 3.")
  expect hint(whole_stack + [nick(ground)]).contains("needed indigo,")
}

test "sheets that lost different areas each get their own size and ink" {
  expect hint(first_round() + one_sheet + sweep)
    == "Stroke 10 lost 40 mm² on sheet 1. That area still needed indigo. "
      + "Stroke 10 lost 12.7 cm² on sheets 2 and 3. "
      + "That area still needed marigold, and carved lino takes no ink."
  expect hint(first_round() + one_sheet + one_sheet + sweep)
    == "Stroke 10 lost 40 mm² on sheets 1 and 2. That area still needed indigo. "
      + "Stroke 10 lost 12.7 cm² on sheet 3. "
      + "That area still needed marigold, and carved lino takes no ink."
}

test "sheets that lost the same are named together" {
  expect hint(first_round() + sweep)
    .starts_with("Stroke 10 lost 12.7 cm² on every sheet. That area still needed marigold,")
  expect hint(first_round() + whole_stack + sweep)
    .starts_with("Stroke 10 lost 40 mm² on every sheet. That area still needed indigo,")
}

test "a stroke isn't blamed for what was lost already" {
  expect hint([nick(sky), nick(sky)]) == ""
  expect hint([:roll(sun), :pull, :roll_all, :pull, :roll_all, :pull, nick(sky)]) == ""
}

test "the roller's miss is lost on that sheet alone" {
  // This dab is 220 spots by 48, and all of them need marigold.
  acts: List<Act> = [:roll(Place { x: 300, y: 400 }), :pull]
  rehearsal = rehearsed(acts)
  missed = rehearsal.design.tones.count(tone => tone > 0) - 220 * 48
  expect hint(acts).starts_with("The roller missed {words.area(missed)} that needed marigold.")
  expect losses.lost_spots(rehearsal.edition, rehearsal.design, 0).size == missed
  expect losses.lost_spots(rehearsal.edition, rehearsal.design, 1) == []
}

test "stray ink is pointed out, but isn't called lost" {
  bare = rehearsed([]).design.tones.count(tone => tone == 0)
  expect hint(whole_stack).starts_with("{words.area(bare)} of sheet 3 took marigold")
  expect not hint(whole_stack).contains("lost")
}

const indigo: List<Act> = [:load(:indigo)]
const too_soon = "The indigo went on too soon, before the marigold."

test "an ink that comes too soon isn't blamed on lino that has to stand" {
  expect hint(first_round() + indigo + one_sheet) == too_soon
}

test "an ink that comes too soon on an uncut block gets both causes" {
  expect hint(indigo + one_sheet)
    == "{too_soon} 53.8 cm² of sheet 1 took indigo that it shouldn't have, "
      + "because that lino was still standing."
}

test "the roller's miss doesn't hide that an ink came too soon" {
  said = hint(first_round() + indigo + strip + [Act.pull])
  expect said.starts_with("The roller missed ") and said.ends_with("lost on sheet 1. {too_soon}")
}

// Each size and ink that a stroke's hint gives for a sheet.
fn said_of(sheet: SheetIndex, hint: Str) -> List<(Text, Text)> {
  hint.split_text(" lost ").list()[1..].filter_map(part => {
    (size, rest) = part.cut_text(" on ")
    (sheets, need) = (try rest).cut_text(". That area still needed ")
    if sheets != "every sheet" and not sheets.contains("{sheet + 1}") { return none }
    ("{size}", "{(try need).cut('.').0.cut(',').0}")
  })
}

test "whatever came before, a stroke's hint tells each sheet just what that stroke cost it" (
  picture: Picture,
  steps: Steps,
  track: newcomer.Track,
) {
  set_time_limit(120s)
  var before = Rehearsal(picture, journal: [:transfer])
  for step in steps { before = newcomer.after(before, step) }
  if before.is_finished() { return }
  after = newcomer.after(before, :cut(track))
  said = on_last_act(after) else ""
  for sheet in 0..sheet_count {
    var needs = List<Ink>(), size = 0
    for spot in 0..spot_count {
      if after.edition.block.is_carved(spot) and not before.edition.block.is_carved(spot) {
        needs.push_unique(awaited(before, sheet, mirror(spot)) else continue)
        size += 1
      }
    }

    expect said_of(sheet, said) == needs.map(ink => (words.area(size), "{ink.label}"))
  }
}
