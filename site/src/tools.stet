// The gouges and the roller, and the marks that they make.
import json { Json }
import ./grid { Spot, spots_per_mm }
import ./shapes { Point, at, enclosed }

pub table Gouge | label: Str | mm: Int | can_be_guided: Bool | purpose: Str {
  veiner        | "V-gouge"  | 1       | true                | "Hairlines and texture"
  small         | "Small U"  | 4       | true                | "Letters and corners"
  wide          | "Wide U"   | 12      | true                | "Open areas"
  sweep         | "Sweep"    | 24      | false               | "Fast, but jumps the lines"
}

pub Gouge is Json

pub fn Gouge.width(self) -> F64 { F64(@mm * spots_per_mm) }

// How deep its groove is at this distance from the middle. That only affects how the block looks.
pub fn Gouge.depth_at(self, distance: F64) -> u8 {
  share = 2.0 * distance / @width()
  u8((24.0 + 2.0 * @width() * (1.0 - share * share)).to_int_clamped(1, 255))
}

pub const roller_width = 220.0
pub const roller_height = 48.0

// The spots that the roller passes over. It's always held level, so its track has six sides.
pub fn roller_track(from: Point, to: Point) -> List<Spot> {
  (upper, lower) = if from.y <= to.y { (from, to) } else { (to, from) }
  across = at((roller_width / 2.0).copysign(lower.x - upper.x), 0)
  down = at(0, roller_height / 2.0)
  enclosed([
    upper - across + down, upper - across - down, upper + across - down,
    lower + across - down, lower + across + down, lower - across + down,
  ])
}

expect roller_track(at(300, 300), at(300, 300)).size == 220 * 48
expect roller_track(at(300, 400), at(300, 300)).size == 220 * 148
expect roller_track(at(400, 200), at(300, 300)).size == 320 * 148 - 100 * 100
