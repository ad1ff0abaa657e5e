// Turns designs and sheets into a canvas's bytes, with one pixel for each spot.
import ../areas { is_on_line, number_areas }
import ../design { Design }
import ../grid { Coordinate, Spot, column_of, row_of, side, spot_at, spot_count }
import ../ink { Color, Level, layered, paper }
import ../plan { Fate, fate_of }
import ../sheet { Sheet }

pub const graphite = Color { red: 44, green: 42, blue: 46 }
pub const red_pencil = Color { red: 214, green: 24, blue: 56 }

// A rectangle of spots, which includes all four of its edges.
pub data Region { left: Coordinate, top: Coordinate, right: Coordinate, bottom: Coordinate }

pub const everywhere = Region { left: 0, top: 0, right: side - 1, bottom: side - 1 }

pub fn Region.width(self) -> Int { @right - @left + 1 }
pub fn Region.height(self) -> Int { @bottom - @top + 1 }

// There are four bytes to a pixel: red, green, blue and opacity.
pub data Pixels { region: Region, bytes: List<u8> }

pub fn paint(region: Region, color_at: fn(Spot) -> Color) -> Pixels {
  var bytes = List.filled(region.width() * region.height() * 4, u8(255)), next = 0
  for y in region.top..=region.bottom {
    invariant if region == everywhere {
      next == 4 * side * y and every done in 0..side * y {
        if color_at(done) returns seen { shows(bytes, done, seen) }
      }
    }

    invariant every pixel in 0..bytes.size / 4 { bytes[4 * pixel + 3] == 255 }
    invariant next % 4 == 0

    for x in region.left..=region.right {
      invariant if region == everywhere {
        next == 4 * (side * y + x) and every done in 0..side * y + x {
          if color_at(done) returns seen { shows(bytes, done, seen) }
        }
      }

      invariant every pixel in 0..bytes.size / 4 { bytes[4 * pixel + 3] == 255 }

      color = color_at(spot_at(x, y))
      bytes[next] = u8(color.red)
      bytes[next + 1] = u8(color.green)
      bytes[next + 2] = u8(color.blue)
      next += 4
    }
  }

  Pixels { region, bytes }
}

fn is_on_hatch_line(spot: Spot) -> Bool { (column_of(spot) + row_of(spot)) % 8 < 3 }

pub fn hatched(under: Color, mark: Color, spot: Spot) -> Color {
  under.covered_by(mark, if is_on_hatch_line(spot) { 90 } else { 25 })
}

pub fn of_design(design: Design) -> Pixels {
  colors = List.filled_by(design.inks.size + 1, tone => layered(design.inks[..tone]))
  paint(everywhere, spot => colors[design.tones[spot]])
}

spec fn shows(bytes: [u8], spot: Spot, color: Color) -> Bool {
  bytes.size == 4 * spot_count
    and bytes[4 * spot] == color.red
    and bytes[4 * spot + 1] == color.green
    and bytes[4 * spot + 2] == color.blue
    and bytes[4 * spot + 3] == 255
}

pub fn of_sheet(sheet: Sheet) -> Pixels {
  claim result.region == everywhere
  claim every spot: Spot { shows(result.bytes, spot, layered(sheet.inks_at(spot))) }

  paint(everywhere, spot => sheet.color_at(spot))
}

// The plan is all in grays, and no two fates share one, so that even a single spot can be read.
pub fn shade(fate: Fate, spot: Spot) -> Color {
  level: Level = match fate {
    :gone => 255
    :standing => 200
    :cut => if is_on_hatch_line(spot) { 0 } else { 110 }
  }

  Color { red: level, green: level, blue: level }
}

pub fn of_round(design: Design, round: Int) -> Pixels {
  claim result.region == everywhere
  claim every spot: Spot {
    shows(result.bytes, spot, shade(fate_of(design, round, spot), spot))
  }

  paint(everywhere, spot => shade(fate_of(design, round, spot), spot))
}

pub fn mask_of(spots: [Spot]) -> List<Bool> {
  var mask = List.filled(spot_count, false)
  for spot in spots { mask[spot] = true }
  mask
}

pub fn of_marked_sheet(sheet: Sheet, marked: [Spot]) -> Pixels {
  mask = mask_of(marked)
  paint(everywhere, spot => {
    if mask[spot] { hatched(sheet.color_at(spot), red_pencil, spot) } else { sheet.color_at(spot) }
  })
}

// The design in pencil, with a faint wash of its colors.
pub fn of_tracing(design: Design) -> Pixels {
  areas = number_areas(design.tones)
  paint(everywhere, spot => {
    if is_on_line(areas, spot) { graphite } else { paper.covered_by(design.color_at(spot), 22) }
  })
}
