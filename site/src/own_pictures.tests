// Pictures of one's own, for tests.
import ./design { Design }
import ./grid { column_of, row_of, spot_count }
import ./ink { Ink }
import ./picture { OwnPicture, Picture }

pub fn drawn(title: Str, take inks: List<Ink>, tone_at: fn(Int, Int) -> Int) -> Picture {
  tones = List.filled_by(spot_count, spot => u8(tone_at(column_of(spot), row_of(spot))))
  :own(OwnPicture { title, design: Design { inks, tones } })
}

// Four upright bands, which are 60, 120, 180 and 240 wide.
pub fn bands() -> Picture {
  drawn(
    "bands",
    [:marigold, :turquoise, :indigo],
    (x, _) => [60, 180, 360].count(edge => edge <= x),
  )
}

// Some of these inks' stacks look alike, and the first and third rounds have nothing to cut.
pub fn tiles() -> Picture {
  drawn("tiles", [:yellow, :marigold, :indigo, :black], (x, y) => [1, 3, 4][(x / 70 + y / 110) % 3])
}
