// Paints the block, lit from the top left.
import ../advice
import ../areas { is_on_line }
import ../grid { Spot, is_inland, mirror, side, spot_at }
import ../ink { Color }
import ../losses { is_cut_early }
import ../rehearsal { Act, Rehearsal }
import ../shapes { coordinate }
import ../tools { Gouge, roller_width }
import ./pixels { Pixels, Region, everywhere, graphite, hatched, paint, red_pencil }

const surface = Color { red: 128, green: 124, blue: 116 }
const fresh_cut = Color { red: 214, green: 194, blue: 160 }
const shadow = Color { red: 58, green: 40, blue: 24 }
const light = Color { red: 255, green: 250, blue: 236 }
const chalk = Color { red: 170, green: 205, blue: 255 }

// Which of the teacher's marks are on the block: chalk on what's due, and red on what was cut while
// a sheet still needed ink there.
pub data Marks { due: Bool = false, cut_early: Bool = false }

pub fn of_block(rehearsal: Rehearsal, marks: Marks, region: Region) -> Pixels {
  round = rehearsal.round()
  paint(region, spot => {
    if rehearsal.edition.block.is_carved(spot) {
      cut = groove(rehearsal.depths, spot)
      return if is_red(rehearsal, marks, spot) { hatched(cut, red_pencil, spot) } else { cut }
    }

    color = traced_surface(rehearsal, spot)
    if rehearsal.edition.block.is_wet(spot) { return rehearsal.edition.ink.over(color) }
    if marks.due and advice.is_due(rehearsal.edition, rehearsal.design, round, spot) {
      return hatched(color, chalk, spot)
    }

    color
  })
}

fn is_red(rehearsal: Rehearsal, marks: Marks, spot: Spot) -> Bool {
  marks.cut_early and is_cut_early(rehearsal.edition, rehearsal.design, mirror(spot))
}

pub fn has_red(rehearsal: Rehearsal, marks: Marks, region: Region) -> Bool {
  for y in region.top..=region.bottom {
    for x in region.left..=region.right {
      if is_red(rehearsal, marks, spot_at(x, y)) { return true }
    }
  }

  false
}

pub fn traced_surface(rehearsal: Rehearsal, spot: Spot) -> Color {
  if is_on_line(rehearsal.areas, spot) { surface.covered_by(graphite, 80) } else { surface }
}

pub fn groove(depths: [u8], spot: Spot) -> Color {
  if not is_inland(spot) { return fresh_cut }
  slope = Int(depths[spot + side + 1]) - depths[spot - side - 1]
  fresh_cut.covered_by(if slope > 0 { shadow } else { light }, (slope.abs() * 2).clamp(1, 70))
}

// A region that holds all that was changed by the acts from `first` on.
pub fn changed_by(journal: [Act], first: Int) -> Region {
  var points = journal[first..].filter_map(act => act.place()?.point())
  if points.is_empty() or points.size < journal.size - first { return everywhere }
  if journal[first] is :drag(_) and journal[first - 1].place() is some(start) {
    points.push(start.point())
  }

  (xs, ys) = (points.map(it => it.x), points.map(it => it.y))
  (across, down) = (roller_width / 2.0 + 2.0, Gouge.sweep.width() / 2.0 + 2.0)
  Region {
    left: coordinate((xs.min() else 0.0) - across),
    top: coordinate((ys.min() else 0.0) - down),
    right: coordinate((xs.max() else 0.0) + across),
    bottom: coordinate((ys.max() else 0.0) + down),
  }
}
