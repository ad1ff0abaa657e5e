// Finds the areas that hints speak of. Whatever is called lost here is lost by `Edition.has_lost`.
import ./design { Design }
import ./edition { Edition, SheetIndex, sheet_count }
import ./grid { Spot, mirror, spot_count }
import ./ink { Ink }
import ./sheet { Sheet }

pub fn lost_spots(edition: Edition, design: Design, sheet: SheetIndex) -> List<Spot> {
  claim every spot: Spot {
    result.has(spot) == (edition.lost_ink(design, sheet, spot) is not none)
  }

  var spots = List<Spot>()
  for spot in 0..spot_count {
    invariant every other: Spot {
      spots.has(other) == (other < spot and edition.lost_ink(design, sheet, other) is not none)
    }

    if edition.lost_ink(design, sheet, spot) is not none { spots.push(spot) }
  }

  spots
}

pub fn is_lost_on_a_sheet(edition: Edition, design: Design, spot: Spot) -> Bool {
  claim result == any sheet: SheetIndex { edition.lost_ink(design, sheet, spot) is not none }

  for sheet in 0..sheet_count {
    if edition.lost_ink(design, sheet, spot) is not none { return true }
  }

  false
}

// The first ink that a spot needs, that's still to be printed, and that a cut has put out of reach.
fn cut_off_ink(edition: Edition, design: Design, sheet: SheetIndex, spot: Spot) -> Ink? {
  claim if result is some(ink) {
    design.needs(spot, ink) and edition.has_lost(sheet, spot, ink)
  }

  if not edition.block.is_carved(mirror(spot)) { return none }
  design.inks_at(spot).first_where(ink => not edition.sheets[sheet].has_printed(ink))
}

// Whether a spot needs an ink that this sheet hasn't been printed with.
spec fn is_waiting(sheet: Sheet, design: Design, spot: Spot) -> Bool {
  any ink in design.inks_at(spot) { not sheet.has_printed(ink) }
}

// `size` counts the spots that are lost on at least one of the sheets.
pub data Loss { size: Int = 0, inks: List<Ink> = [], sheets: List<SheetIndex> = [] }

// What a stroke has cost, provided that nothing has been pulled since.
pub fn of_stroke(edition: Edition, design: Design, stroke: u32) -> Loss {
  // A sheet's loss is the spots that this stroke was first to remove, and that were waiting there.
  claim every sheet: SheetIndex {
    (if result.sheets.has(sheet) { result.size } else { 0 }) == range_list(0, spot_count).count(spot => {
      edition.block.carved_by(mirror(spot)) == stroke and is_waiting(edition.sheets[sheet], design, spot)
    })
  }

  // No sheet is said to need an ink that it has had, or to have lost more than it has.
  claim every sheet in result.sheets {
    every ink in result.inks { not edition.sheets[sheet].has_printed(ink) }
  }
  claim every sheet in result.sheets {
    result.size <= range_list(0, spot_count).count(spot => edition.lost_ink(design, sheet, spot) is not none)
  }

  var loss = Loss {}
  for spot in 0..spot_count {
    if edition.block.carved_by(mirror(spot)) != stroke { continue }
    var is_lost = false
    for sheet in 0..sheet_count {
      loss.inks.push_unique(cut_off_ink(edition, design, sheet, spot) else continue)
      loss.sheets.push_unique(sheet)
      is_lost = true
    }

    if is_lost { loss.size += 1 }
  }

  loss
}
