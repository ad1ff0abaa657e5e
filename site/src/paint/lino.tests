import ../demonstration { finish_round }
import ../edition { sheet_count }
import ../grid { column_of, row_of, spot_count }
import ../rehearsal { Place }
import ../support/maguey_places { first_round, one_sheet, rehearsed, strip, sweep }
import ../support/newcomer { Steps, awaited, Subject }
import ../words

test "repainting the changed region is as good as repainting everything" {
  (from, to) = (Place { x: 200, y: 400 }, Place { x: 380, y: 190 })
  start = each(Act.cut(:sweep, false, from), Act.roll(from))
  before = of_block(rehearsed([start]), Marks {}, everywhere)
  rehearsal = rehearsed([start, :drag(to)])
  region = changed_by(rehearsal.journal, 2)
  expect region != everywhere
  for index, byte in of_block(rehearsal, Marks {}, everywhere).bytes {
    if byte == before.bytes[index] { continue }
    expect region.left <= column_of(index / 4) <= region.right
    expect region.top <= row_of(index / 4) <= region.bottom
  }
}

fn spots_where(is_wanted: fn(Spot) -> Bool) -> List<Spot> {
  List.filled_by(spot_count, spot => Spot(spot)).filter(spot => is_wanted(spot))
}

// Switching the hints on takes green out of just the pixels that it turns red.
fn red_spots(rehearsal: Rehearsal) -> List<Spot> {
  plain = of_block(rehearsal, Marks {}, everywhere).bytes
  marked = of_block(rehearsal, Marks { cut_early: true }, everywhere).bytes
  spots_where(spot => marked[4 * spot + 1] < plain[4 * spot + 1])
}

fn last_stroke(rehearsal: Rehearsal) -> List<Spot> {
  spots_where(spot => rehearsal.edition.block.carved_by(spot) == u32(rehearsal.strokes.size))
}

test "good cuts aren't red where the roller missed, so a slip stands out among them" {
  var rehearsal = rehearsed(first_round() + strip + [Act.pull] + one_sheet + one_sheet)
  for act in finish_round(rehearsal) { rehearsal.perform(act) }
  expect red_spots(rehearsal).size == 0
  rehearsal.perform(:cut(:wide, true, Place { x: 540, y: 530 }))
  expect red_spots(rehearsal) == last_stroke(rehearsal) and last_stroke(rehearsal).size == 1009
}

test "a slip stays red after its ink is printed" {
  rehearsal = rehearsed(first_round() + one_sheet + sweep + one_sheet + one_sheet)
  expect red_spots(rehearsal) == last_stroke(rehearsal)
  expect words.area(last_stroke(rehearsal).size) == "12.7 cm²"
}

test "after any steps, just what was cut while a sheet was waiting for it is red" (
  subject: Subject,
  steps: Steps,
) {
  set_time_limit(120s)
  var after = Rehearsal(subject.picture(), journal: [:transfer])
  var is_slip = List.filled(spot_count, false)
  for step in steps {
    before = replace(edit after, newcomer.after(after, step))
    for spot in 0..spot_count {
      if before.edition.block.is_carved(spot) or not after.edition.block.is_carved(spot) {
        continue
      }

      for sheet in 0..sheet_count {
        if awaited(before, sheet, mirror(spot)) is not none { is_slip[spot] = true }
      }
    }
  }

  (red, slips) = (red_spots(after), spots_where(spot => is_slip[spot]))
  expect red.size == slips.size and red == slips
}
