import ./support/three_spots { cutting, played, printing, three_spots }

fn losses(moves: [Move], sheet: SheetIndex = 0) -> List<Ink?> {
  edition = played(moves)
  design = three_spots()
  List.filled_by(3, spot => edition.lost_ink(design, sheet, spot))
}

test "cutting each area after its last ink loses nothing" {
  moves = cutting(599, 1) + printing(:yellow) + cutting(598, 2) + printing(:indigo)
  expect losses(moves) == [none, none, none]
  for spot in 0..3 {
    expect played(moves).sheets[0].inks_at(spot) == three_spots().inks_at(spot)
  }
}

test "an early cut loses the first ink that hadn't arrived" {
  expect losses(cutting(597, 1)) == [none, none, :yellow]
  expect losses(printing(:yellow) + cutting(597, 1)) == [none, none, :indigo]
}

test "cutting between two pulls loses the area only on the sheets that were waiting" {
  moves = printing(:yellow) + cutting(598, 1)
  expect losses(moves, sheet: 0) == [none, none, none]
  expect losses(moves, sheet: 1) == [none, :yellow, none]
}

test "a spot that the roller missed is lost, but one with too much ink is only wrong" {
  expect losses(printing(:yellow, rolled: [597, 599])) == [none, :yellow, none]
}

test "a sheet takes each ink once, and nothing from a dry or wiped block" {
  expect played(printing(:yellow) + printing(:yellow)).inking_count() == 1
  expect played([:pull(0)]).inking_count() == 0
  expect played([:roll([5]), :load(:indigo), :pull(0)]).inking_count() == 0
  expect played([:roll([5]), :load(:yellow), :pull(0), :pull(1)]).inking_count() == 1
}

test "a touch-up brings the pull's ink to all that it missed, wanted or not, and to nothing else" {
  moves = printing(:yellow, sheet: 1, rolled: [597])
    + cutting(598, 1)
    + printing(:yellow, rolled: [597])
    + [Move.load(:indigo), Move.touch_up, Move.touch_up]
  edition = played(moves)
  expect [0, 1, 2].map(spot => edition.sheets[0].inks_at(spot)) == [[:yellow], [], [:yellow]]
  expect [0, 1, 2].map(spot => edition.sheets[1].inks_at(spot)) == [[], [], [:yellow]]
  expect edition.inking_count() == 2
}

test "lino that's cut after a pull can't be touched up" {
  moves = printing(:yellow, rolled: [597]) + cutting(598, 1)
  expect played(moves + [Move.touch_up]) == played(moves)
}
