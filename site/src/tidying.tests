import random
import ./areas { number_areas, sizes }
import ./grid { column_of, row_of, spot_at }

data Box { x: Int, y: Int, width: Int, height: Int, tone: u8 = 2 }

fn boxed(boxes: [Box]) -> List<u8> {
  var tones = List.filled(spot_count, u8(0))
  for box in boxes {
    for y in box.y..box.y + box.height {
      for x in box.x..box.x + box.width { tones[spot_at(x, y)] = box.tone }
    }
  }

  tones
}

fn tidied(take tones: List<u8>) -> List<u8> {
  tidy(edit tones)
  tones
}

// Whether a box of this size is left as it is, in the middle and in every corner.
fn is_kept(width: Int, height: Int) -> Bool {
  (right, bottom) = (side - width, side - height)
  corners = [(0, 0), (right, 0), (0, bottom), (right, bottom), (200, 200)]
  tones = boxed(corners.map(((x, y)) => Box { x, y, width, height }))
  if tidied(tones) == tones { return true }
  expect tidied(tones) == boxed([])
  false
}

test is_kept {
  6, 6   => true
  5, 7   => false
  3, 12  => true
  12, 3  => true
  3, 11  => false
  2, 100 => false
  100, 2 => false
}

test "spots that meet at a corner, or round the edge, aren't one area" {
  halves = [(100, 100), (106, 103), (594, 300), (0, 301)]
  expect tidied(boxed(halves.map(((x, y)) => Box { x, y, width: 6, height: 3 }))) == boxed([])
}

test "an area that passes keeps its thin parts" {
  tones =
    boxed([Box { x: 9, y: 9, width: 3, height: 3 }, Box { x: 12, y: 9, width: 27, height: 1 }])
  expect tidied(tones) == tones
}

test "a speck takes a tone that it touches" {
  ground = Box { x: 100, y: 100, width: 50, height: 50, tone: 3 }
  speck = Box { x: 110, y: 110, width: 4, height: 4, tone: 1 }
  expect tidied(boxed([ground, speck])) == boxed([ground])
}

// Whether each spot's area passes, worked out from the rule's words.
fn passing(tones: [u8]) -> List<Bool> {
  areas = number_areas(tones)
  counts = sizes(areas)
  var has_square = List.filled(counts.size, false)
  for y in 0..=side - 3 {
    for x in 0..=side - 3 {
      area = areas[spot_at(x, y)]
      if [1, 2, 3, 4, 5, 6, 7, 8].all(it => areas[spot_at(x + it % 3, y + it / 3)] == area) {
        has_square[area] = true
      }
    }
  }

  areas.map(area => counts[area] >= 36 and has_square[area])
}

fn expect_the_rules(before: [u8]) {
  (after, passed) = (tidied(before), passing(before))
  expect not passing(after).has(false)
  for spot in 0..spot_count {
    if passed[spot] { expect (spot, after[spot]) == (spot, before[spot]) }
  }

  expect Set.of(after).all(tone => before.has(tone))
}

test "of blotches with noise over them, nothing small is left and what passed is kept" {
  set_time_limit(120s)
  (cell, tone_count) = (each(1, 2, 3, 5, 6, 20), each(2, 3, 5))
  var dice = random.new(u64(100 * cell + tone_count))
  cells = List.filled_by(spot_count, _ => dice.below(tone_count))

  // The noise gets thicker down the picture.
  expect_the_rules(List.filled_by(spot_count, spot => {
    is_noise = dice.below(2 * side) < row_of(spot)
    blotch = cells[spot_at(column_of(spot) / cell, row_of(spot) / cell)]
    u8(if is_noise { dice.below(tone_count) } else { blotch })
  }))
}

type Pattern = checks | stripes | stairs | rings

test "a picture in which no area passes at first still ends with none too small" {
  set_time_limit(120s)
  (pattern, tone_count) = (each(Pattern.all), each(2, 5))
  expect_the_rules(List.filled_by(spot_count, spot => {
    (x, y) = (column_of(spot), row_of(spot))
    step = match pattern {
      :checks => x + y
      :stripes => x / 2
      :stairs => (x + y) / 3
      :rings => min(min(x, y), min(599 - x, 599 - y))
    }

    u8(step % tone_count)
  }))
}
