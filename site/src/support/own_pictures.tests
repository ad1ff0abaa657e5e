// Pictures of one's own, for tests.
import ../design { Design }
import ../grid { column_of, row_of, spot_count }
import ../ink { Ink }
import ../picture { OwnPicture, Picture }

// 600 pixels square, with upright bands as in `bands`, whose grays are 255, 200, 130 and 0.
pub const bands_png: [u8] = embed "own_pictures/bands.png"

// 1200 by 600, and all black.
pub const black_png: [u8] = embed "own_pictures/black.png"

// 600 square and transparent, with black rectangles: 6 by 6 at (50, 50), 5 by 7 at (150, 50), 3 by
// 300 at (300, 150) and 2 by 300 at (450, 150).
pub const rectangles_png: [u8] = embed "own_pictures/rectangles.png"

// It's stored 32 by 16 and gray, with its top left quarter black, and says to turn it to the right.
pub const sideways_jpg: [u8] = embed "own_pictures/sideways.jpg"

pub fn drawn(title: Str, take inks: List<Ink>, tone_at: fn(Int, Int) -> Int) -> Picture {
  tones = List.filled_by(spot_count, spot => u8(tone_at(column_of(spot), row_of(spot))))
  :own(OwnPicture { title, design: Design { inks, tones } })
}

// Four upright bands, which are 60, 120, 180 and 240 wide.
pub fn bands() -> Picture {
  drawn(
    "bands",
    [:marigold, :turquoise, :indigo],
    (x, _) => [60, 180, 360].count(edge => edge <= x),
  )
}

// Some of these inks' stacks look alike, and the first and third rounds have nothing to cut.
pub fn tiles() -> Picture {
  drawn("tiles", [:yellow, :marigold, :indigo, :black], (x, y) => [1, 3, 4][(x / 70 + y / 110) % 3])
}
