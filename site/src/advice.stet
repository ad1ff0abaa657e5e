// What a teacher would have you do next.
import ./design { Design }
import ./edition { Edition, SheetIndex }
import ./grid { Spot, mirror, spot_count }
import ./ink { Ink }

// The first sheet that's still waiting for an ink.
pub fn next_sheet(edition: Edition, ink: Ink) -> SheetIndex? {
  SheetIndex.of(try edition.sheets.find_where(sheet => not sheet.has_printed(ink)))
}

// A round is the cutting and then the printing for one ink, counted from 0. This is the first that
// isn't over, or the number of inks once they all are.
pub fn round(edition: Edition, design: Design) -> Int {
  design.inks.find_where(ink => next_sheet(edition, ink) is not none) else design.inks.size
}

// Whether a spot of the block should be cut away before this round's ink.
pub fn is_due(edition: Edition, design: Design, current_round: Int, spot: Spot) -> Bool {
  design.tones[mirror(spot)] <= current_round and not edition.block.is_carved(spot)
}

pub fn due_spots(edition: Edition, design: Design) -> List<Spot> {
  claim result == range_list(0, spot_count)
    .filter(spot => { is_due(edition, design, round(edition, design), spot) })

  current = round(edition, design)
  var spots = List<Spot>()
  for spot in 0..spot_count {
    if is_due(edition, design, current, spot) { spots.push(spot) }
  }

  spots
}

// Whether it's better to go on with this round's ink than to carve.
pub fn should_finish_ink(edition: Edition, design: Design) -> Bool {
  spec this_round = round(edition, design)

  // Only an ink that has been started is to be finished, and never over lino that's due.
  claim result
    == (design.inks.get(this_round) is some(ink)
      and edition.sheets[0].has_printed(ink)
      and every spot: Spot { not is_due(edition, design, this_round, spot) })

  // Someone who obeys puts that ink nowhere that it doesn't belong.
  claim every spot: Spot {
    if result and not edition.block.is_carved(spot) {
      design.needs(mirror(spot), design.inks[this_round])
    }
  }

  current = round(edition, design)
  ink = design.inks.get(current) else return false
  if next_sheet(edition, ink) == 0 { return false }
  for spot in 0..spot_count {
    if is_due(edition, design, current, spot) { return false }
  }

  true
}

// Whether the plan has nothing to cut in this round, and nothing is left over from an earlier one.
pub fn is_empty_round(edition: Edition, design: Design) -> Bool {
  spec this_round = round(edition, design)

  claim result == every spot: Spot {
    design.tones[mirror(spot)] != this_round and not is_due(edition, design, this_round, spot)
  }

  current = round(edition, design)
  for spot in 0..spot_count {
    if design.tones[mirror(spot)] == current or is_due(edition, design, current, spot) {
      return false
    }
  }

  true
}

// Whatever has gone wrong so far, cutting what's due never costs a sheet an ink that it needs.
pub proof fn advice_is_safe(
  edition: Edition,
  design: Design,
  sheet: SheetIndex,
  spot: Spot,
  ink: Ink,
) {
  require is_due(edition, design, round(edition, design), spot)
  require design.needs(mirror(spot), ink)
  claim not edition.can_receive(sheet, mirror(spot), ink)
}

// Nor does the advice leave anything out. Lino that isn't due needs this round's ink, so someone
// who cuts all that's due prints that ink nowhere that it doesn't belong.
pub proof fn advice_is_complete(edition: Edition, design: Design, spot: Spot) {
  spec current = round(edition, design)

  require current < design.inks.size and not edition.block.is_carved(spot)

  claim is_due(edition, design, current, spot) or design.needs(mirror(spot), design.inks[current])
}
