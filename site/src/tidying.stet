// Clears a picture of the areas that are too small to cut. Our own pictures keep `remove_specks`,
// since old saves depend on what it does.
import ./grid { Spot, is_inland, side, spot_count, visit_neighbors }

const smallest_area = 36

// A settled spot is in an area that can be cut. Such an area only ever grows.
type Progress = open | gathered | settled

// `border` counts the sides that these spots have against each tone.
data Stretch { spots: List<Spot>, border: List<Int> }

// Gives each area that's too small the tone that it has the most border with. That joins it to
// others, and they're then judged as one.
pub fn tidy(edit tones: [u8]) {
  tone_count = Int(tones.max() else 0) + 1
  var progress = List.filled(spot_count, Progress.open)
  for start in 0..spot_count {
    while progress[start] == :open {
      found = gather(edit progress, tones, start, tone_count)
      is_joined_to_settled = found.border[tones[start]] > 0
      if is_joined_to_settled or can_be_cut(found.spots, tones) {
        for spot in found.spots { progress[spot] = :settled }
      } else {
        tone = found.border.find(found.border.max() else 0) else panic("some border is the longest")
        for spot in found.spots {
          tones[spot] = u8(tone)
          progress[spot] = :open
        }
      }
    }
  }
}

// The open spots that are joined to this one, and have its tone.
fn gather(edit progress: [Progress], tones: [u8], start: Spot, tone_count: Int) -> Stretch {
  var spots: List<Spot> = [start], border = List.filled(tone_count, 0), next = 0
  progress[start] = :gathered
  while next < spots.size {
    visit_neighbors(spots[next], other => {
      if tones[other] != tones[start] or progress[other] == :settled {
        border[tones[other]] += 1
      } else if progress[other] == :open {
        progress[other] = :gathered
        spots.push(other)
      }
    })

    next += 1
  }

  Stretch { spots, border }
}

fn can_be_cut(area: [Spot], tones: [u8]) -> Bool {
  area.size >= smallest_area and area.any(spot => is_middle_of_square(spot, tones))
}

fn is_middle_of_square(spot: Spot, tones: [u8]) -> Bool {
  if not is_inland(spot) { return false }
  for down in -1..=1 {
    for across in -1..=1 {
      if tones[spot + down * side + across] != tones[spot] { return false }
    }
  }

  true
}
