// The debrief's two pictures of a patch: where it is on the sheet, and how the block made it.
import ../faults { Patch }
import ../grid { Spot, is_inland, mirror, side }
import ../ink { Color }
import ../rehearsal { Rehearsal }
import ../sheet { Sheet }
import ./lino { groove, traced_surface }
import ./pixels { Pixels, everywhere, hatched, mask_of, paint, red_pencil }

const fog = Color { red: 150, green: 144, blue: 136 }

// The patch keeps its true color and gets a red edge, and the rest of the sheet fades.
pub fn on_sheet(sheet: Sheet, patch: Patch) -> Pixels {
  inside = mask_of(patch.spots)
  around = widened(widened(widened(inside)))
  paint(everywhere, spot => {
    color = sheet.color_at(spot)
    if inside[spot] { color } else if around[spot] { red_pencil } else { color.covered_by(fog, 65) }
  })
}

fn widened(mask: [Bool]) -> List<Bool> {
  List.filled_by(mask.size, spot => mask[spot] or has_neighbor_in(mask, spot))
}

fn has_neighbor_in(mask: [Bool], spot: Spot) -> Bool {
  is_inland(spot) and (mask[spot - 1] or mask[spot + 1] or mask[spot - side] or mask[spot + side])
}

// The block as it was just after the stroke, or at the inking, that's to blame.
pub fn on_block(rehearsal: Rehearsal, patch: Patch) -> Pixels {
  strokes_made = match patch.fault.cause {
    :cut_early(stroke) => Int(stroke)
    else => rehearsal.strokes_before[patch.fault.inking - 1]
  }

  inside = mask_of(patch.spots)
  paint(everywhere, spot => {
    was_carved = rehearsal.edition.block.carved_by(spot) is some(stroke) and stroke <= strokes_made
    color = if was_carved {
      groove(rehearsal.depths, spot)
    } else {
      traced_surface(rehearsal, spot)
    }

    if inside[mirror(spot)] { hatched(color, red_pencil, spot) } else { color }
  })
}
