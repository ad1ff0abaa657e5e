// A tiny picture for the tests of the rules.
import ../design { Design }
import ../edition { Edition, Move, SheetIndex }
import ../grid { Spot, spot_count }
import ../ink { Ink }

// On paper, spot 0 stays bare, spot 1 needs yellow, and spot 2 needs yellow and then indigo. On the
// block, they're spots 599, 598 and 597.
pub fn three_spots() -> Design {
  var tones = List.filled(spot_count, u8(0))
  tones[1] = 1
  tones[2] = 2
  Design { inks: [:yellow, :indigo], tones }
}

pub fn printing(
  ink: Ink,
  sheet: SheetIndex = 0,
  rolled: List<Spot> = [597, 598, 599],
) -> List<Move> {
  [:load(ink), :roll(rolled), :pull(sheet)]
}

pub fn cutting(spot: Spot, stroke: u32) -> List<Move> { [:carve([spot], stroke)] }

pub fn played(moves: [Move]) -> Edition {
  var edition = Edition(:yellow)
  for move in moves { edition.apply(move) }
  edition
}
