// An area is a connected stretch of one tone, which is what the traced lines enclose.
import ./grid { Spot, side, spot_count, visit_neighbors }

// Numbers the areas from 1, in reading order, and gives each spot its area's number.
pub fn number_areas(tones: [u8]) -> List<u32> {
  var areas = List.filled(spot_count, u32(0)), count: u32 = 0
  for spot in 0..spot_count {
    if areas[spot] == 0 {
      count += 1
      flood(edit areas, tones, spot, count)
    }
  }

  areas
}

fn flood(edit areas: [u32], tones: [u8], start: Spot, number: u32) {
  var waiting: List<Spot> = [start]
  while waiting.pop() is some(spot) {
    if areas[spot] != 0 or tones[spot] != tones[start] { continue }
    areas[spot] = number
    visit_neighbors(spot, other => waiting.push(other))
  }
}

// How many spots each area has, by its number.
pub fn sizes(areas: [u32]) -> List<Int> {
  var counts = List.filled((areas.max() else 0) + 1, 0)
  for area in areas { counts[area] += 1 }
  counts
}

// Overlapping shapes leave specks that nobody could find with a gouge. This gives each one the tone
// that's to its left.
pub fn remove_specks(edit tones: [u8], smallest: Int) {
  areas = number_areas(tones)
  counts = sizes(areas)
  for spot in 1..spot_count {
    if counts[areas[spot]] < smallest { tones[spot] = tones[spot - 1] }
  }
}

// Whether a traced line runs through this spot.
pub fn is_on_line(areas: [u32], spot: Spot) -> Bool {
  if not grid.is_inland(spot) { return false }
  areas[spot - 1] != areas[spot + 1] or areas[spot - side] != areas[spot + side]
}
