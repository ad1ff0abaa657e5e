// Finds the areas that hints speak of. Whatever is called lost here is lost by `Edition.has_lost`.
import ./advice
import ./design { Design }
import ./edition { Edition, SheetIndex }
import ./grid { Spot, mirror, spot_count }
import ./ink { Ink }
import ./sheet { Impression, Sheet }

pub fn lost_spots(
  edition: Edition,
  design: Design,
  sheet: SheetIndex,
  is_miss_open: Bool = false,
) -> List<Spot> {
  claim every spot: Spot {
    result.has(spot)
      == (edition.lost_ink(design, sheet, spot, is_miss_open: is_miss_open) is not none)
  }

  // A sheet's label gives this size, so no spot counts twice.
  claim result.size == range_list(0, spot_count).count(spot => {
    edition.lost_ink(design, sheet, spot, is_miss_open: is_miss_open) is not none
  })

  var spots = List<Spot>()
  for spot in 0..spot_count {
    invariant every other: Spot {
      spots.has(other)
        == (other < spot
          and edition.lost_ink(design, sheet, other, is_miss_open: is_miss_open) is not none)
    }

    if edition.lost_ink(design, sheet, spot, is_miss_open: is_miss_open) is not none {
      spots.push(spot)
    }
  }

  spots
}

// How many spots of a sheet a touch-up would save: those that it brings an ink they need, and that
// haven't lost another.
pub fn savable(edition: Edition, design: Design, sheet: SheetIndex) -> Int {
  // That's just what the sheet's loss grows by if it's hung up untouched.
  claim range_list(0, spot_count).count(spot => edition.lost_ink(design, sheet, spot) is not none)
    == result + range_list(0, spot_count).count(spot => {
      edition.lost_ink(design, sheet, spot, is_miss_open: true) is not none
    })

  var size = 0
  for spot in 0..spot_count {
    invariant range_list(0, spot).count(done => edition.lost_ink(design, sheet, done) is not none)
      == size + range_list(0, spot).count(done => {
        edition.lost_ink(design, sheet, done, is_miss_open: true) is not none
      })

    is_needed = edition.missed_ink(sheet, spot) is some(ink) and design.needs(spot, ink)
    if is_needed and edition.lost_ink(design, sheet, spot, is_miss_open: true) is none { size += 1 }
  }

  size
}

// Whether a spot was cut while some sheet was waiting for an ink that it needs. Such a sheet never
// met that lino standing when it took the ink, as it would have if the roller had only missed.
pub fn is_cut_early(edition: Edition, design: Design, spot: Spot) -> Bool {
  if not edition.block.is_carved(mirror(spot)) { return false }
  needed = design.inks_at(spot)
  edition.sheets.any(sheet => needed.any(ink => not sheet.has_met_lino(spot, ink)))
}

// Whether a spot needs an ink that this sheet hasn't been printed with.
pub spec fn is_waiting(sheet: Sheet, design: Design, spot: Spot) -> Bool {
  any ink in design.inks_at(spot) { not sheet.has_printed(ink) }
}

// Each spot needs the first few inks of the plan, so one that's waiting at all is waiting for this.
fn next_ink(sheet: Sheet, design: Design) -> Ink? {
  claim every spot: Spot {
    is_waiting(sheet, design, spot) == (result is some(ink) and design.needs(spot, ink))
  }

  claim every earlier: Ink {
    if result is some(ink) and design.comes_before(earlier, ink) { sheet.has_printed(earlier) }
  }

  design.inks.first_where(ink => not sheet.has_printed(ink))
}

spec fn is_any_waiting(edition: Edition, design: Design, spot: Spot) -> Bool {
  any sheet in edition.sheets { is_waiting(sheet, design, spot) }
}

// The first ink that some sheet hasn't had, which is the present round's.
pub fn next_ink_of_stack(edition: Edition, design: Design) -> Ink? {
  claim every spot: Spot {
    is_any_waiting(edition, design, spot) == (result is some(ink) and design.needs(spot, ink))
  }

  design.inks.get(advice.round(edition, design))
}

// `ink` is the first that these spots were waiting for.
pub data Loss { size: Int, ink: Ink }

// What a stroke has cost one sheet, provided that nothing has been pulled since.
pub fn of_stroke(edition: Edition, design: Design, sheet: SheetIndex, stroke: u32) -> Loss? {
  // A sheet's loss is the spots that this stroke was first to remove, and that were waiting there.
  claim (result?.size else 0) == range_list(0, spot_count).count(spot => {
    edition.block.carved_by(mirror(spot)) == stroke
      and is_waiting(edition.sheets[sheet], design, spot)
  })

  // The ink that's named is the first that this sheet hasn't had.
  claim every earlier: Ink {
    if result is some(loss) and design.comes_before(earlier, loss.ink) {
      edition.sheets[sheet].has_printed(earlier)
    }
  }

  // No sheet is said to need an ink that it has had, or to have lost more than it has.
  claim if result is some(loss) { not edition.sheets[sheet].has_printed(loss.ink) }
  claim if result is some(loss) {
    0 < loss.size <= range_list(0, spot_count).count(spot => {
      design.needs(spot, loss.ink) and edition.has_lost(sheet, spot, loss.ink)
    })
  }

  ink = try next_ink(edition.sheets[sheet], design)
  var size = 0
  for spot in 0..spot_count {
    if edition.block.carved_by(mirror(spot)) == stroke and design.needs(spot, ink) { size += 1 }
  }

  if size == 0 { none } else { Loss { size, ink } }
}

// Whether an impression put its ink on a spot that was still waiting for this earlier one.
spec fn skips(impression: Impression, ink: Ink, sheet: Sheet, design: Design) -> Bool {
  design.comes_before(ink, impression.ink)
    and not sheet.has_printed(ink)
    and any spot: Spot { impression.covers(spot) and design.needs(spot, ink) }
}

// What the roller, the order of the inks and the carving each did wrong in a pull of `ink`.
// `ahead_of_stack` counts the spots that took it from lino which only other sheets still need.
pub data Misprint { ink: Ink, missed: Int, skipped: Ink?, ahead_of_stack: Int, left_standing: Int }

// What went wrong in a sheet's newest pull.
pub fn of_pull(edition: Edition, design: Design, index: SheetIndex) -> Misprint {
  require not edition.sheets[index].impressions.is_empty()
  spec paper = edition.sheets[index]
  spec pull = paper.impressions[paper.impressions.size - 1]
  claim result.ink == pull.ink

  // The roller missed the dry spots that needed this ink, and once the print is put away the
  // sheet has really lost that many.
  claim result.missed == range_list(0, spot_count).count(spot => {
    design.needs(spot, pull.ink) and pull.contacts[spot] == :dry_lino
  })

  claim result.missed <= range_list(0, spot_count).count(spot => {
    design.needs(spot, pull.ink) and edition.has_lost(index, spot, pull.ink)
  })

  // If any ink was skipped, the first of them is named.
  claim if result.skipped is some(ink) { skips(pull, ink, paper, design) }
  claim every ink: Ink {
    if skips(pull, ink, paper, design) {
      result.skipped is some(named) and not design.comes_before(ink, named)
    }
  }

  claim result.ahead_of_stack == range_list(0, spot_count).count(spot => {
    pull.covers(spot)
      and not design.needs(spot, pull.ink)
      and not is_waiting(paper, design, spot)
      and is_any_waiting(edition, design, spot)
  })

  // Lino that had to stand for another ink, on any sheet, is never blamed.
  claim result.left_standing == range_list(0, spot_count).count(spot => {
    pull.covers(spot)
      and not design.needs(spot, pull.ink)
      and not is_any_waiting(edition, design, spot)
  })

  // Someone who believes the hint will cut what it blames, and that must cost no sheet an ink.
  claim result.left_standing <= range_list(0, spot_count).count(spot => {
    pull.covers(spot) and every other: SheetIndex {
      every ink in design.inks_at(spot) { not edition.can_receive(other, spot, ink) }
    }
  })

  sheet = edition.sheets[index]
  newest = sheet.impressions[sheet.impressions.size - 1]
  next = next_ink(sheet, design)
  next_of_stack = next_ink_of_stack(edition, design)
  var missed = 0, ahead_of_stack = 0, left_standing = 0
  var skipped: Ink? = none
  for spot in 0..spot_count {
    invariant skipped is none or skipped == next
    invariant if skipped is none and next is some(ink) and design.comes_before(ink, pull.ink) {
      every done in 0..spot { not (pull.covers(done) and design.needs(done, ink)) }
    }

    is_needed = design.needs(spot, newest.ink)
    if is_needed and newest.contacts[spot] == :dry_lino { missed += 1 }
    if not newest.covers(spot) { continue }
    if next is some(awaited) and design.needs(spot, awaited) {
      if design.comes_before(awaited, newest.ink) { skipped = awaited }
    } else if not is_needed {
      has_to_stand = next_of_stack is some(other) and design.needs(spot, other)
      if has_to_stand { ahead_of_stack += 1 } else { left_standing += 1 }
    }
  }

  Misprint { ink: newest.ink, missed, skipped, ahead_of_stack, left_standing }
}
