import ./grid { mirror, spot_count }
import ./ink { Ink }
import ./rehearsal { Act, Place }
import ./support/maguey_places {
  first_round, ground, one_sheet, rehearsed, sky, strip, sun, sweep, whole_stack,
}
import ./support/newcomer { Steps, awaited, Subject }

// One touch of the V-gouge takes three spots by three, which is 1 mm².
fn nick(place: Place) -> Act { :cut(:veiner, false, place) }
fn hint(acts: List<Act>) -> Text { on_last_act(rehearsed(acts)) else "" }

test "a cut at the right time gets no hint" {
  expect hint([nick(sun)]) == "" and hint(whole_stack + [nick(sky)]) == ""
}

test "an early cut gets its size, its sheets and its ink" {
  expect hint([nick(sun), nick(sky)])
    == "Stroke 2 lost 1 mm² on every sheet. That area still needed marigold, and carved lino takes no ink."
  expect hint([:roll_all, :pull, nick(sky)]).contains("on sheets 2 and 3.")
  expect hint([:roll_all, :pull, :roll_all, :pull, nick(sky)]).contains("on sheet 3.")
  expect hint(whole_stack + [nick(ground)]).contains("needed indigo,")
}

test "sheets that lost different areas each get their own size and ink" {
  expect hint(first_round() + one_sheet + sweep)
    == "Stroke 10 lost 40 mm² on sheet 1. That area still needed indigo. "
      + "Stroke 10 lost 12.7 cm² on sheets 2 and 3. "
      + "That area still needed marigold, and carved lino takes no ink."
  expect hint(first_round() + one_sheet + one_sheet + sweep)
    == "Stroke 10 lost 40 mm² on sheets 1 and 2. That area still needed indigo. "
      + "Stroke 10 lost 12.7 cm² on sheet 3. "
      + "That area still needed marigold, and carved lino takes no ink."
}

test "sheets that lost the same are named together" {
  expect hint(first_round() + sweep)
    .starts_with("Stroke 10 lost 12.7 cm² on every sheet. That area still needed marigold,")
  expect hint(first_round() + whole_stack + sweep)
    .starts_with("Stroke 10 lost 40 mm² on every sheet. That area still needed indigo,")
}

test "a stroke isn't blamed for what was lost already" {
  expect hint([nick(sky), nick(sky)]) == ""
  expect hint([:roll(sun), :pull, :roll_all, :pull, :roll_all, :pull, nick(sky)]) == ""
}

test "the roller's miss is lost on that sheet alone" {
  // This dab is 220 spots by 48, and all of them need marigold.
  acts: List<Act> = [:roll(Place { x: 300, y: 400 }), :pull]
  rehearsal = rehearsed(acts)
  missed = rehearsal.design.tones.count(tone => tone > 0) - 220 * 48
  expect hint(acts).starts_with("The roller missed {words.area(missed)} that needed marigold.")
  expect losses.lost_spots(rehearsal.edition, rehearsal.design, 0).size == missed
  expect losses.lost_spots(rehearsal.edition, rehearsal.design, 1) == []
}

test "while the print is out, only what was cut too soon is lost on it" {
  rehearsal = rehearsed([nick(sky), :roll(Place { x: 300, y: 400 }), :pull])
  missed = rehearsal.design.tones.count(tone => tone > 0) - 220 * 48 - 9
  expect on_last_act(rehearsal, is_miss_open: true)
    == "The roller missed {words.area(missed)} that needed marigold. "
      + "Only a touch-up, before sheet 1 is hung up, can save that area."
  expect losses.lost_spots(rehearsal.edition, rehearsal.design, 0, is_miss_open: true).size == 9
}

test "stray ink is pointed out, but isn't called lost" {
  bare = rehearsed([]).design.tones.count(tone => tone == 0)
  expect hint(whole_stack).starts_with("{words.area(bare)} of sheet 3 took marigold")
  expect not hint(whole_stack).contains("lost")
}

const indigo: List<Act> = [:load(:indigo)]
const too_soon = "The indigo went on too soon, before the marigold."

test "an ink that comes too soon isn't blamed on lino that has to stand" {
  expect hint(first_round() + indigo + one_sheet) == too_soon
}

test "an ink that comes too soon on an uncut block gets both causes" {
  expect hint(indigo + one_sheet)
    == "{too_soon} 53.8 cm² of sheet 1 took indigo that it shouldn't have, "
      + "because that lino was still standing."
}

test "the roller's miss doesn't hide that an ink came too soon" {
  said = hint(first_round() + indigo + strip + [Act.pull])
  expect said.starts_with("The roller missed ") and said.ends_with("lost on sheet 1. {too_soon}")
}

test "an ink that gets ahead of the stack isn't blamed on lino that other sheets need" {
  expect hint(first_round() + one_sheet + indigo + one_sheet)
    == "The indigo went on before the whole stack had marigold, "
      + "so 177.2 cm² of sheet 1 took it from lino that has to stand for now."
}

// Each size and ink that a stroke's hint gives for a sheet.
fn said_of(sheet: SheetIndex, hint: Str) -> List<(Text, Text)> {
  hint.split_text(" lost ").list()[1..].filter_map(part => {
    (size, rest) = part.cut_text(" on ")
    (sheets, need) = (try rest).cut_text(". That area still needed ")
    if sheets != "every sheet" and not sheets.contains("{sheet + 1}") { return none }
    ("{size}", "{(try need).cut('.').0.cut(',').0}")
  })
}

test "whatever came before, a stroke's hint tells each sheet just what that stroke cost it" (
  subject: Subject,
  steps: Steps,
  track: newcomer.Track,
) {
  set_time_limit(120s)
  var before = Rehearsal(subject.picture(), journal: [:transfer])
  for step in steps { before = newcomer.after(before, step) }
  if before.is_finished() { return }
  after = newcomer.after(before, :cut(track))
  said = on_last_act(after) else ""
  for sheet in 0..sheet_count {
    var needs = List<Ink>(), size = 0
    for spot in 0..spot_count {
      if after.edition.block.is_carved(spot) and not before.edition.block.is_carved(spot) {
        needs.push_unique(awaited(before, sheet, mirror(spot)) else continue)
        size += 1
      }
    }

    expect said_of(sheet, said) == needs.map(ink => (words.area(size), "{ink.label}"))
  }
}

test "whatever came before, a pull's hint blames the roller, the order and the carving fairly" (
  subject: Subject,
  steps: Steps,
) {
  set_time_limit(120s)
  var after = Rehearsal(subject.picture(), journal: [:transfer])
  for step in steps {
    before = replace(edit after, newcomer.after(after, step))
    if after.edition.inking_count() != before.edition.inking_count() + 1 { continue }
    for sheet in 0..sheet_count {
      for ink in after.design.inks {
        if after.edition.sheets[sheet].has_printed(ink)
            != before.edition.sheets[sheet].has_printed(ink) {
          expect_fair_hint(after, sheet, ink)
        }
      }
    }
  }
}

// This sheet has just been printed with this ink.
fn expect_fair_hint(rehearsal: Rehearsal, sheet: SheetIndex, ink: Ink) {
  design = rehearsal.design
  var missed = 0, ahead = 0, standing = 0, skipped = List<Ink>(), awaited_elsewhere = List<Ink>()
  for spot in 0..spot_count {
    if rehearsal.edition.block.is_carved(mirror(spot)) { continue }
    if not rehearsal.edition.sheets[sheet].has_received(spot, ink) {
      if design.needs(spot, ink) { missed += 1 }
    } else if awaited(rehearsal, sheet, spot) is some(other) {
      if design.inks.first_where(it => it == ink or it == other) == other {
        skipped.push_unique(other)
      }
    } else if not design.needs(spot, ink) {
      // The last sheet is always the last to get an ink.
      if awaited(rehearsal, sheet_count - 1, spot) is some(other) {
        awaited_elsewhere.push_unique(other)
        ahead += 1
      } else {
        standing += 1
      }
    }
  }

  var expected = List<Text>()
  if missed > 0 {
    expected.push("The roller missed {words.area(missed)} that needed {ink.label}")
    expected.push("A sheet takes each ink once, so that area is lost on sheet {sheet + 1}")
  }

  for other in skipped {
    expected.push("The {ink.label} went on too soon, before the {other.label}")
  }

  for other in awaited_elsewhere {
    expected.push(
      "The {ink.label} went on before the whole stack had {other.label}, "
        + "so {words.area(ahead)} of sheet {sheet + 1} took it from lino that has to stand for now"
    )
  }

  if standing > 0 and (missed == 0 or not skipped.is_empty() or ahead > 0) {
    expected.push(
      "{words.area(standing)} of sheet {sheet + 1} took {ink.label} that it shouldn't have, "
        + "because that lino was still standing"
    )
  }

  expect (on_last_act(rehearsal) else "") == expected.map(sentence => "{sentence}.").join(" ")
}

test "whatever came before, a touch-up is said to save just what hanging up untouched would lose" (
  subject: Subject,
  steps: [newcomer.Step; 4],
  choice: newcomer.InkChoice,
  track: newcomer.Track,
) {
  set_time_limit(120s)
  var before = Rehearsal(subject.picture(), journal: [:transfer])
  for step in steps { before = newcomer.after(before, step) }
  design = before.design
  ink = design.inks[choice % design.inks.size]
  sheet = advice.next_sheet(before.edition, ink) else return
  untouched = newcomer.after(before, :print_strip(choice, track))
  touched = newcomer.after(before, :print_and_touch_up(choice, track))
  missed = List
    .filled_by(spot_count, spot => {
      design.needs(spot, ink)
        and touched.edition.sheets[sheet].has_received(spot, ink)
        and not untouched.edition.sheets[sheet].has_received(spot, ink)
    })
    .count(it => it)
  if missed == 0 { return }

  saved = losses.lost_spots(untouched.edition, design, sheet).size
    - losses.lost_spots(touched.edition, design, sheet).size
  offer = "Only a touch-up, before sheet {sheet + 1} is hung up, can save"
  outlook = if saved == missed {
    "{offer} that area."
  } else if saved == 0 {
    "That area is already lost on sheet {sheet + 1}."
  } else {
    "{offer} {words.area(saved)} of it. The rest is already lost."
  }

  expect (on_last_act(untouched, is_miss_open: true) else "").starts_with(
    "The roller missed {words.area(missed)} that needed {ink.label}. {outlook}"
  )
}

table Group | words: Str       | sheets: List<SheetIndex> {
  every_one | "every sheet"    | [0, 1, 2]
  first_two | "sheets 1 and 2" | [0, 1]
  outer_two | "sheets 1 and 3" | [0, 2]
  last_two  | "sheets 2 and 3" | [1, 2]
  top       | "sheet 1"        | [0]
  middle    | "sheet 2"        | [1]
  bottom    | "sheet 3"        | [2]
}

fn sentences(hint: Text?) -> List<Text> {
  "{hint else ""} ".split_text(". ").list().filter(it => not it.is_blank()).map(it => "{it}")
}

// The sentences that name a sheet, as they'd be said of it alone.
fn told_to(sheet: SheetIndex, hint: Text?) -> List<Text> {
  sentences(hint).filter_map(sentence => {
    group = try Group.all.first_where(it => it.sheets.has(sheet) and sentence.contains(it.words))
    sentence.replace("On {group.words}, the", "The").replace(group.words, "sheet {sheet + 1}")
  })
}

test "whatever came before, sheets that are pulled together are each told what their own pull said" (
  subject: Subject,
  steps: [newcomer.Step; 4],
  choice: newcomer.InkChoice,
) {
  set_time_limit(120s)
  var rehearsal = Rehearsal(subject.picture(), journal: [:transfer])
  for step in steps { rehearsal = newcomer.after(rehearsal, step) }
  ink = rehearsal.design.inks[choice % rehearsal.design.inks.size]
  first = advice.next_sheet(rehearsal.edition, ink) else return
  var pulled = List<SheetIndex>(), alone = List.filled(sheet_count, List<Text>())
  for sheet in first..sheet_count {
    rehearsal = newcomer.after(rehearsal, :print_sheet(choice))
    pulled.push(sheet)
    alone[sheet] = sentences(on_last_act(rehearsal))
  }

  together = on_last_act(rehearsal, pulled_together: pulled)
  for sheet in 0..sheet_count { expect told_to(sheet, together) == alone[sheet] }

  // Sheets with the same report share its sentences.
  reports = Set.of(pulled.map(sheet => alone[sheet].map(it => it.replace("sheet {sheet + 1}", ""))))
  var count = 0
  for report in reports { count += report.size }
  expect sentences(together).size == count
}
