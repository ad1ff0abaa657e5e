// What the maestra says about the last thing that was done.
import ./advice
import ./edition { SheetIndex, sheet_count }
import ./losses { Loss, Misprint }
import ./rehearsal { Rehearsal }
import ./words

// A journal doesn't show whether its last pulls were made in one go, or whether its last miss is
// still open, so the caller says.
pub fn on_last_act(
  rehearsal: Rehearsal,
  pulled_together: [SheetIndex] = [],
  is_miss_open: Bool = false,
) -> Text? {
  match try rehearsal.last_work() {
    :cut(_, _, _) => on_stroke(rehearsal)
    :pull if pulled_together.is_empty() => on_pull(rehearsal, is_miss_open)
    :pull => on_pulls(rehearsal, pulled_together)
    :touch_up => on_pull(rehearsal, is_miss_open)
    else => none
  }
}

fn on_stroke(rehearsal: Rehearsal) -> Text? {
  stroke = rehearsal.strokes.size
  var sheets_by_loss = Map<Loss, List<SheetIndex>>()
  for sheet in 0..sheet_count {
    loss = losses.of_stroke(rehearsal.edition, rehearsal.design, sheet, u32(stroke)) else continue
    sheets_by_loss.get_or_insert(loss, []).push(sheet)
  }

  if sheets_by_loss.is_empty() { return none }
  reports = sheets_by_loss.map((loss, sheets) => {
    "Stroke {stroke} lost {words.area(loss.size)} on {sheets_named(sheets)}. "
      + "That area still needed {loss.ink.label}"
  })

  "{reports.join(". ")}, and carved lino takes no ink."
}

fn sheets_named(sheets: [SheetIndex]) -> Text {
  if sheets.size == sheet_count { return "every sheet" }
  numbers = words.listed(sheets.map(sheet => "{sheet + 1}"))
  if sheets.size == 1 { "sheet {numbers}" } else { "sheets {numbers}" }
}

// What a report of a misprint is about. `savable` is how much of the miss a touch-up would save.
type Occasion = open_miss(savable: Int) | settled_pull | pulls_together

fn on_pull(rehearsal: Rehearsal, is_miss_open: Bool) -> Text? {
  sheet = try rehearsal.edition.last_pulled()
  misprint = losses.of_pull(rehearsal.edition, rehearsal.design, sheet)
  occasion: Occasion = if is_miss_open {
    :open_miss(losses.savable(rehearsal.edition, rehearsal.design, sheet))
  } else {
    :settled_pull
  }

  on_misprint(rehearsal, misprint, [sheet], occasion)
}

// They're all of one ink, so the later pulls change nothing that's said of the earlier ones.
fn on_pulls(rehearsal: Rehearsal, sheets: [SheetIndex]) -> Text? {
  groups = sheets.group_by(sheet => losses.of_pull(rehearsal.edition, rehearsal.design, sheet))
  var reports = List<Text>()
  for misprint, alike in groups {
    reports.push(on_misprint(rehearsal, misprint, alike, :pulls_together) else continue)
  }

  if reports.is_empty() { none } else { reports.join(" ") }
}

fn on_miss(misprint: Misprint, named: Str, occasion: Occasion) -> Text {
  offer = "Only a touch-up, before {named} is hung up, can save"
  outlook = match occasion {
    :open_miss(0) => "That area is already lost on {named}."
    :open_miss(size) if size == misprint.missed => "{offer} that area."
    :open_miss(size) => "{offer} {words.area(size)} of it. The rest is already lost."
    :settled_pull | :pulls_together =>
      "A sheet takes each ink once, so that area is lost on {named}."
  }

  "The roller missed {words.area(misprint.missed)} that needed {misprint.ink.label}. {outlook}"
}

fn on_misprint(
  rehearsal: Rehearsal,
  misprint: Misprint,
  sheets: [SheetIndex],
  occasion: Occasion,
) -> Text? {
  (ink, named) = (misprint.ink.label, sheets_named(sheets))
  var reports = List<Text>()
  if misprint.missed > 0 {
    miss = on_miss(misprint, named, occasion)

    // A miss is reported alone, unless the ink also came too soon.
    if misprint.skipped is none and misprint.ahead_of_stack == 0 { return miss }
    reports.push(miss)
  }

  if misprint.skipped is some(skipped) {
    opening = if occasion == :pulls_together { "On {named}, the" } else { "The" }
    reports.push("{opening} {ink} went on too soon, before the {skipped.label}.")
  }

  if misprint.ahead_of_stack > 0 {
    awaited = losses.next_ink_of_stack(rehearsal.edition, rehearsal.design)
      else panic("a sheet is waiting for that lino")
    reports.push(
      "The {ink} went on before the whole stack had {awaited.label}, "
        + "so {words.area(misprint.ahead_of_stack)} of {named} took it "
        + "from lino that has to stand for now."
    )
  }

  if misprint.left_standing > 0 {
    reports.push(
      "{words.area(misprint.left_standing)} of {named} took {ink} "
        + "that it shouldn't have, because that lino was still standing."
    )
  }

  if reports.is_empty() { none } else { reports.join(" ") }
}

// A warning for someone who has picked up the roller.
pub fn before_printing(rehearsal: Rehearsal) -> Text? {
  (planned, loaded) = (try rehearsal.design.inks.get(rehearsal.round()), rehearsal.edition.ink)
  if loaded != planned {
    return "The plan has {planned.label} before {loaded.label}. "
      + "Inks only partly cover each other, so a light one can't hide a dark one."
  }

  due = advice.due_spots(rehearsal.edition, rehearsal.design).size
  if due == 0 { return none }
  "{words.area(due)} is still waiting to be cut. If you ink it now, it will print {loaded.label}."
}
