// Finds the areas that hints speak of. Whatever is called lost here is lost by `Edition.has_lost`.
import ./design { Design }
import ./edition { Edition, SheetIndex, sheet_count }
import ./grid { Spot, mirror, spot_count }
import ./ink { Ink }
import ./sheet { Sheet }

pub fn lost_spots(edition: Edition, design: Design, sheet: SheetIndex) -> List<Spot> {
  claim every spot: Spot {
    result.has(spot) == (edition.lost_ink(design, sheet, spot) is not none)
  }

  var spots = List<Spot>()
  for spot in 0..spot_count {
    invariant every other: Spot {
      spots.has(other) == (other < spot and edition.lost_ink(design, sheet, other) is not none)
    }

    if edition.lost_ink(design, sheet, spot) is not none { spots.push(spot) }
  }

  spots
}

pub fn is_lost_on_a_sheet(edition: Edition, design: Design, spot: Spot) -> Bool {
  claim result == any sheet: SheetIndex { edition.lost_ink(design, sheet, spot) is not none }

  for sheet in 0..sheet_count {
    if edition.lost_ink(design, sheet, spot) is not none { return true }
  }

  false
}

// Whether a spot needs an ink that this sheet hasn't been printed with.
spec fn is_waiting(sheet: Sheet, design: Design, spot: Spot) -> Bool {
  any ink in design.inks_at(spot) { not sheet.has_printed(ink) }
}

// Each spot needs the first few inks of the plan, so one that's waiting at all is waiting for this.
fn next_ink(sheet: Sheet, design: Design) -> Ink? {
  claim every spot: Spot {
    is_waiting(sheet, design, spot) == (result is some(ink) and design.needs(spot, ink))
  }

  design.inks.first_where(ink => not sheet.has_printed(ink))
}

// `ink` is the first that these spots were waiting for.
pub data Loss { size: Int, ink: Ink }

// What a stroke has cost one sheet, provided that nothing has been pulled since.
pub fn of_stroke(edition: Edition, design: Design, sheet: SheetIndex, stroke: u32) -> Loss? {
  // A sheet's loss is the spots that this stroke was first to remove, and that were waiting there.
  claim (result?.size else 0) == range_list(0, spot_count).count(spot => {
    edition.block.carved_by(mirror(spot)) == stroke and is_waiting(edition.sheets[sheet], design, spot)
  })

  // No sheet is said to need an ink that it has had, or to have lost more than it has.
  claim if result is some(loss) { not edition.sheets[sheet].has_printed(loss.ink) }
  claim if result is some(loss) {
    0 < loss.size <= range_list(0, spot_count).count(spot => {
      design.needs(spot, loss.ink) and edition.has_lost(sheet, spot, loss.ink)
    })
  }

  ink = try next_ink(edition.sheets[sheet], design)
  var size = 0
  for spot in 0..spot_count {
    if edition.block.carved_by(mirror(spot)) == stroke and design.needs(spot, ink) { size += 1 }
  }

  if size == 0 { none } else { Loss { size, ink } }
}
