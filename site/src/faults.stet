// Works out why each wrong spot of a finished sheet is wrong.
import ./block { StrokeNumber }
import ./design { Design }
import ./edition { Edition, SheetIndex }
import ./grid { Spot, mirror, spot_count }
import ./ink { Ink }
import ./sheet { Impression, Sheet }

pub type Cause =
  | cut_early(StrokeNumber)
  | left_standing
  | missed_by_roller
  | out_of_order
  | ahead_of_stack(awaited: Ink)

// `inking` is the one that should have brought `ink` and didn't, or that brought it wrongly.
pub data Fault { cause: Cause, ink: Ink, inking: Int }

// All the spots of a sheet that one fault spoiled.
pub data Patch { fault: Fault, spots: List<Spot> }

// Whether some sheet hadn't been printed with an ink when this inking was pulled.
spec fn was_awaited(ink: Ink, inking: Int, edition: Edition) -> Bool {
  any sheet in edition.sheets {
    every it in sheet.impressions { it.ink != ink or it.inking >= inking }
  }
}

fn had_printed(sheet: Sheet, ink: Ink, inking: Int) -> Bool {
  sheet.impressions.any(it => it.ink == ink and it.inking < inking)
}

// A spot needs the first few inks of the plan, so if it has one, this is the plan's first too.
fn first_awaited(edition: Edition, design: Design, spot: Spot, inking: Int) -> Ink? {
  claim (result is none)
    == every ink in design.inks_at(spot) { not was_awaited(ink, inking, edition) }
  claim if result is some(ink) {
    design.needs(spot, ink) and was_awaited(ink, inking, edition)
  }

  claim every earlier: Ink {
    if result is some(ink) and design.comes_before(earlier, ink) {
      not was_awaited(earlier, inking, edition)
    }
  }

  design.inks_at(spot)
    .first_where(ink => edition.sheets.any(sheet => not had_printed(sheet, ink, inking)))
}

// What has to have happened for a cause to be a fair thing to say of this impression.
spec fn is_fair(
  cause: Cause,
  impression: Impression,
  sheet: Sheet,
  edition: Edition,
  design: Design,
  spot: Spot,
) -> Bool {
  is_needed = design.needs(spot, impression.ink)
  contact = impression.contacts[spot]
  was_waiting = any later in sheet.impressions {
    later.inking > impression.inking and design.needs(spot, later.ink)
  }

  was_stack_waiting = any ink in design.inks_at(spot) {
    was_awaited(ink, impression.inking, edition)
  }

  match cause {
    :cut_early(stroke) =>
      is_needed and contact == :groove and edition.block.carved_by(mirror(spot)) == stroke
    :missed_by_roller => is_needed and contact == :dry_lino
    :left_standing =>
      contact == :ink and not is_needed and not was_waiting and not was_stack_waiting
    :out_of_order => contact == :ink and (is_needed or was_waiting)
    :ahead_of_stack(awaited) => contact == :ink
      and not is_needed
      and not was_waiting
      and design.needs(spot, awaited)
      and was_awaited(awaited, impression.inking, edition)
      and every earlier: Ink {
        if design.comes_before(earlier, awaited) {
          not was_awaited(earlier, impression.inking, edition)
        }
      }
  }
}

spec fn is_first_out_of_place(ink: Ink, printed: [Ink], wanted: [Ink]) -> Bool {
  any at in 0..min(printed.size, wanted.size) {
    printed[..at] == wanted[..at] and printed[at] == ink and wanted[at] != ink
  }
}

// Where several things went wrong, this gives the one that showed first.
pub fn fault_at(edition: Edition, design: Design, index: SheetIndex, spot: Spot) -> Fault? {
  spec paper = edition.sheets[index]
  proved require paper.has_printed_all(design.inks)

  // Every wrong spot has a culprit, and the search always finds it.
  claim never panics
  claim terminates
  claim (result is none) == (edition.sheets[index].inks_at(spot) == design.inks_at(spot))
  claim if result is some(fault) {
    any it in edition.sheets[index].impressions {
      it.inking == fault.inking
        and it.ink == fault.ink
        and is_fair(fault.cause, it, edition.sheets[index], edition, design, spot)
    }
  }

  // Someone who believes the debrief would have cleared the lino that it blames before that pull.
  // That must cost no sheet an ink.
  claim if result is some(fault) and fault.cause == :left_standing {
    every other in edition.sheets {
      every ink in design.inks_at(spot) {
        any it in other.impressions { it.ink == ink and it.inking < fault.inking }
      }
    }
  }

  // If any ink is missing or stray, the first such inking is blamed.
  claim every it in paper.impressions {
    if it.covers(spot) != design.needs(spot, it.ink) {
      result is some(fault)
        and fault.inking <= it.inking
        and paper.has_received(spot, fault.ink) != design.needs(spot, fault.ink)
    }
  }

  // If none is, the first ink that's out of its place is.
  claim if result is some(fault)
      and paper.has_received(spot, fault.ink) == design.needs(spot, fault.ink) {
    is_first_out_of_place(fault.ink, paper.inks_at(spot), design.inks_at(spot))
  }

  sheet = edition.sheets[index]
  if sheet.inks_at(spot) == design.inks_at(spot) { return none }

  culprit = sheet.impressions.first_where(it => it.covers(spot) != design.needs(spot, it.ink))
    else return first_out_of_order(sheet, design, spot)

  // Lino that was waiting for another ink had to be standing, so there the ink came too soon.
  had_to_stand =
    sheet.impressions.any(it => it.inking > culprit.inking and design.needs(spot, it.ink))
  cause: Cause = match culprit.contacts[spot] {
    :ink if had_to_stand => :out_of_order
    :ink => match first_awaited(edition, design, spot, culprit.inking) {
      some(awaited) => :ahead_of_stack(awaited)
      none => :left_standing
    }
    :dry_lino => :missed_by_roller
    :groove => :cut_early(edition.block.carved_by(mirror(spot)) else panic("a groove was cut"))
  }

  Fault { cause, ink: culprit.ink, inking: culprit.inking }
}

// Nobody who printed a sheet in the plan's order is told that an ink went on too soon.
pub proof fn the_right_order_is_never_blamed(
  edition: Edition,
  design: Design,
  index: SheetIndex,
  spot: Spot,
) {
  require edition.sheets[index].impressions.map(it => it.ink) == design.inks
  claim if fault_at(edition, design, index, spot) is some(fault) { fault.cause != :out_of_order }
}

// For a spot that has the right inks, this blames the first that jumped the queue.
fn first_out_of_order(sheet: Sheet, design: Design, spot: Spot) -> Fault {
  proved require sheet.inks_at(spot) != design.inks_at(spot)
  proved require every ink in design.inks_at(spot) { sheet.inks_at(spot).has(ink) }

  printed = sheet.inks_at(spot)
  ink = printed[printed.common_prefix(design.inks_at(spot)).size]
  culprit = sheet.impressions.first_where(it => it.ink == ink and it.covers(spot))
    else panic("each ink came from an impression")
  Fault { cause: :out_of_order, ink, inking: culprit.inking }
}

// Whether a spot has any other inks than the target's, or has them in another order.
spec fn is_wrong(sheet: Sheet, design: Design, spot: Spot) -> Bool {
  sheet.inks_at(spot) != design.inks_at(spot)
}

fn spots_by_fault(edition: Edition, design: Design, index: SheetIndex) -> Map<Fault, List<Spot>> {
  proved require edition.sheets[index].has_printed_all(design.inks)
  claim every fault: Fault {
    every spot: Spot {
      (result.get(fault) is some(spots) and spots.has(spot))
        == (fault_at(edition, design, index, spot) == fault)
    }
  }

  claim every spot: Spot {
    if is_wrong(edition.sheets[index], design, spot) {
      any _, spots in result { spots.has(spot) }
    }
  }

  claim every _, spots in result { not spots.is_empty() and spots.all_distinct(spot => spot) }
  claim result.values().sum(spots => spots.size)
    == range_list(0, spot_count).count(spot => is_wrong(edition.sheets[index], design, spot))

  var spoiled = Map<Fault, List<Spot>>()
  for next in 0..spot_count {
    invariant every _, spots in spoiled {
      not spots.is_empty() and spots.all_distinct(spot => spot)
    }

    invariant every spot in 0..next {
      if is_wrong(edition.sheets[index], design, spot) {
        any _, spots in spoiled { spots.has(spot) }
      }
    }

    invariant spoiled.values().sum(spots => spots.size)
      == range_list(0, next).count(spot => is_wrong(edition.sheets[index], design, spot))
    invariant every fault: Fault {
      every spot: Spot {
        (spoiled.get(fault) is some(spots) and spots.has(spot))
          == (spot < next and fault_at(edition, design, index, spot) == fault)
      }
    }

    if fault_at(edition, design, index, next) is some(fault) {
      spoiled.get_or_insert(fault, []).push(next)
    }
  }

  spoiled
}

// The largest comes first.
pub fn patches(edition: Edition, design: Design, index: SheetIndex) -> List<Patch> {
  require edition.sheets[index].has_printed_all(design.inks)
  spec sheet = edition.sheets[index]
  claim never panics

  // Every wrong spot is in a patch, and no right one is.
  claim every spot: Spot {
    is_wrong(sheet, design, spot) == any patch in result { patch.spots.has(spot) }
  }

  // A fault has one patch, which holds just the spots that it spoiled.
  claim result.all_distinct(patch => patch.fault)
  claim every patch in result {
    every spot: Spot {
      patch.spots.has(spot) == (fault_at(edition, design, index, spot) == patch.fault)
    }
  }

  // No patch is empty, and no spot counts twice.
  claim every patch in result {
    not patch.spots.is_empty() and patch.spots.all_distinct(spot => spot)
  }

  claim result.sum(patch => patch.spots.size)
    == range_list(0, spot_count).count(spot => is_wrong(sheet, design, spot))
  claim every later in 1..result.size { result[later - 1].spots.size >= result[later].spots.size }

  spoiled = spots_by_fault(edition, design, index)
  found = spoiled.map((fault, spots) => Patch { fault, spots })
  prove every fault, spots in spoiled { found.has(Patch { fault, spots }) }
  found.sorted_by(patch => -patch.spots.size)
}

// The share of a sheet that's right, in tenths of a percent. It's rounded down, so that only a
// perfect sheet gets 1000.
pub fn match_per_mille(found: [Patch]) -> Int {
  (spot_count - found.sum(patch => patch.spots.size)) * 1000 / spot_count
}

pub proof fn the_score_is_the_share_that_is_right(
  edition: Edition,
  design: Design,
  index: SheetIndex,
) {
  spec sheet = edition.sheets[index]

  require sheet.has_printed_all(design.inks)

  spec score = match_per_mille(patches(edition, design, index))
  spec right = spot_count - range_list(0, spot_count).count(spot => is_wrong(sheet, design, spot))
  claim score * spot_count <= right * 1000 < (score + 1) * spot_count

  // Nobody is told that a flawed sheet is perfect, or that a perfect one is flawed.
  claim (score == 1000) == every spot: Spot { not is_wrong(sheet, design, spot) }
}
