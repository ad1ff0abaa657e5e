// The maestra's own carving. It's made of ordinary strokes, under the same rules as anyone's.
import ./advice
import ./grid { Spot, column_of, row_of }
import ./rehearsal { Act, Place, Rehearsal }

// Two of these steps are less than the wide gouge's width, so a zigzag leaves no ridges.
const step_down = 13

// One stroke for each area that's due.
pub fn finish_round(rehearsal: Rehearsal) -> List<Act> {
  due = advice.due_spots(rehearsal.edition, rehearsal.design)
  due.group_by(spot => rehearsal.areas[spot]).values().flat_map(spots => zigzag(spots))
}

// The spots are in reading order.
fn zigzag(spots: [Spot]) -> List<Act> {
  columns = spots.map(column_of)
  sides = [columns.min() else 0, columns.max() else 0]
  (top, bottom) = (row_of(spots[0]), row_of(spots[spots.size - 1]))

  var acts: List<Act> = [:cut(:wide, true, Place { x: columns[0], y: top })]
  for turn in 0..=(bottom - top) / step_down + 1 {
    acts.push(:drag(Place { x: sides[turn % 2], y: top + turn * step_down }))
  }

  acts
}
