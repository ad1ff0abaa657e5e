import ./edition { Move }
import ./support/three_spots { cutting, played, printing, three_spots }

fn debrief(moves: [Move]) -> List<Patch> { patches(played(moves), three_spots(), 0) }

fn patch(cause: Cause, ink: Ink, inking: Int, spots: List<Spot>) -> Patch {
  Patch { fault: Fault { cause, ink, inking }, spots }
}

test "a perfect sheet has no patches" {
  found = debrief(cutting(599, 1) + printing(:yellow) + cutting(598, 2) + printing(:indigo))
  expect found == [] and match_per_mille(found) == 1000
}

test "an early cut is tied to its stroke, and not to a later one over the same spot" {
  found = debrief(
    cutting(599, 1) + cutting(598, 2) + cutting(598, 3) + printing(:yellow) + printing(:indigo)
  )
  expect found == [patch(:cut_early(2), :yellow, 1, [1])] and match_per_mille(found) == 999
}

test "lino that's left standing is tied to the first inking that it spoiled" {
  moves = printing(:yellow) + printing(:yellow, sheet: 1) + printing(:yellow, sheet: 2)
  expect debrief(moves + printing(:indigo))
    == [patch(:left_standing, :yellow, 1, [0]), patch(:left_standing, :indigo, 4, [1])]
}

test "lino had to stand if even the last sheet was waiting for it, whatever was pulled later" {
  moves = printing(:yellow) + printing(:yellow, sheet: 1) + printing(:indigo)
  expect debrief(moves + each([], printing(:yellow, sheet: 2)))
    == [patch(:left_standing, :yellow, 1, [0]), patch(:ahead_of_stack(:yellow), :indigo, 3, [1])]
}

test "the roller's miss isn't blamed on the stroke that rightly came after it" {
  moves = cutting(599, 1) + printing(:yellow, rolled: [597]) + cutting(598, 2) + printing(:indigo)
  expect debrief(moves) == [patch(:missed_by_roller, :yellow, 1, [1])]
}

test "the right inks in the wrong order are tied to the one that came too soon" {
  moves = cutting(599, 1) + printing(:indigo, rolled: [597]) + printing(:yellow)
  expect debrief(moves) == [patch(:out_of_order, :indigo, 1, [2])]
}

test "a dark ink that comes first is blamed on its order, and not on lino that had to stand" {
  moves = cutting(599, 1) + printing(:indigo) + printing(:yellow)
  expect debrief(moves) == [patch(:out_of_order, :indigo, 1, [1, 2])]
}

type Place = Int where 597 <= it <= 599
data Round { cuts: List<Place>, rolled: List<Place> }

test "the patches hold each wrong spot once, with the largest first" (
  rounds: [Round; 2],
  is_swapped: Bool,
) {
  set_time_limit(120s)
  var moves = List<Move>()
  for index, round in rounds {
    for place in round.cuts { moves += cutting(place, u32(moves.size + 1)) }

    // The roller always inks one more spot, so that there's something to pull.
    rolled = round.rolled.map(place => Spot(place)) + [596]
    moves += printing(if (index == 0) == is_swapped { :indigo } else { :yellow }, rolled: rolled)
  }

  (sheet, design, found) = (played(moves).sheets[0], three_spots(), debrief(moves))
  wrong = [0, 1, 2, 3].filter(spot => sheet.color_at(spot) != design.color_at(spot))
  expect found.flat_map(it => it.spots).sorted() == wrong
  expect found.reversed().is_sorted_by(it => it.spots.size)
}
