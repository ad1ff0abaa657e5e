// Turns designs and sheets into a canvas's bytes, with one pixel for each spot.
import ../areas { is_on_line, number_areas }
import ../design { Design }
import ../grid { Coordinate, Spot, side, spot_at }
import ../ink { Color, layered, paper }
import ../sheet { Sheet }

pub const graphite = Color { red: 44, green: 42, blue: 46 }

// A rectangle of spots, which includes all four of its edges.
pub data Region { left: Coordinate, top: Coordinate, right: Coordinate, bottom: Coordinate }

pub const everywhere = Region { left: 0, top: 0, right: side - 1, bottom: side - 1 }

pub fn Region.width(self) -> Int { @right - @left + 1 }
pub fn Region.height(self) -> Int { @bottom - @top + 1 }

// There are four bytes to a pixel: red, green, blue and opacity.
pub data Pixels { region: Region, bytes: List<u8> }

pub fn paint(region: Region, color_at: fn(Spot) -> Color) -> Pixels {
  var bytes = List.filled(region.width() * region.height() * 4, u8(255)), next = 0
  for y in region.top..=region.bottom {
    for x in region.left..=region.right {
      color = color_at(spot_at(x, y))
      bytes[next] = u8(color.red)
      bytes[next + 1] = u8(color.green)
      bytes[next + 2] = u8(color.blue)
      next += 4
    }
  }

  Pixels { region, bytes }
}

pub fn of_design(design: Design) -> Pixels {
  colors = List.filled_by(design.inks.size + 1, tone => layered(design.inks[..tone]))
  paint(everywhere, spot => colors[design.tones[spot]])
}

pub fn of_sheet(sheet: Sheet) -> Pixels { paint(everywhere, spot => sheet.color_at(spot)) }

// The design in pencil, with a faint wash of its colors.
pub fn of_tracing(design: Design) -> Pixels {
  areas = number_areas(design.tones)
  paint(everywhere, spot => {
    if is_on_line(areas, spot) { graphite } else { paper.covered_by(design.color_at(spot), 22) }
  })
}
