import ./grid { column_of, spot_at }

fn gray(level: Level) -> Int { lightness(Color { red: level, green: level, blue: level }) }

fn of_inks(inks: [Ink]) -> Separation {
  with_halfway_levels(light_to_dark.filter(ink => inks.has(ink)))
}

// The tones of four upright bands, whose grays are 255, 200, 130 and 0.
fn banded(separation: Separation) -> List<u8> {
  grays = [255, 200, 130, 0].map(it => gray(it))
  design = separation.target(List.filled_by(spot_count, spot => {
    grays[[60, 180, 360].count(edge => edge <= column_of(spot))]
  }))

  [30, 120, 270, 480].map(x => design.tones[spot_at(x, 300)])
}

test "a spot needs an ink only if it's darker than the level" {
  var separation = Separation()
  expect separation.levels == [210, 109] and banded(separation) == [0, 1, 1, 2]
  separation.set_level(0, 200)
  expect banded(separation) == [0, 0, 1, 2]
  separation.set_level(0, 201)
  expect banded(separation) == [0, 1, 1, 2]
  separation.set_level(1, 0)
  expect banded(separation) == [0, 1, 1, 1]
}

test "green is the lightest of the three, and a lightness isn't rounded up to the level" {
  expect lightness(Color { red: 1, green: 10, blue: 100 }) == 299 + 5870 + 11_400
  expect [209_999, 210_000].map(it => Separation().tone_for(it)) == [1, 0]
}

test "a level stops at its neighbors', and at 0 and 255" {
  var separation = of_inks([:marigold, :turquoise, :indigo])
  for (index, wanted, expected) in [(1, 255, 210), (1, 3, 77), (0, 999, 255), (2, -4, 0)] {
    separation.set_level(index, wanted)
    expect separation.levels[index] == expected
  }
}

test "changing the inks plans them from light to dark, and resets the levels" {
  var separation = Separation()
  separation.set_level(0, 250)
  separation.toggle(:turquoise)
  expect separation.inks == [:marigold, :turquoise, :indigo] and separation.levels == [210, 149, 77]
  expect banded(separation) == [0, 1, 2, 3]
  separation.toggle(:pink)
  expect separation.inks == [:marigold, :turquoise, :pink, :indigo]
  separation.toggle(:black)
  for ink in [Ink.pink, :turquoise, :indigo] { separation.toggle(ink) }
  expect separation == Separation()
}

test "with any set of inks, each makes the print darker, and its level is halfway" {
  set = each(0..64)
  inks = light_to_dark.filter(ink => (set >> Int(ink)) % 2 == 1)
  if not (2 <= inks.size <= 4) { return }
  for index, level in of_inks(inks).levels {
    (before, after) = (lightness(layered(inks[..index])), lightness(layered(inks[..index + 1])))
    expect after < 1000 * level <= before
    expect F64(level) == (F64(before + after) / 2000.0).round()
  }
}

test "an ink whose only area was too small to keep is needed nowhere" {
  speck = List.filled_by(spot_count, spot => if spot < 30 { gray(0) } else { gray(255) })
  expect unneeded_inks(Separation().target(speck)) == [:marigold, :indigo]
  expect unneeded_inks(Separation().target(List.filled(spot_count, gray(130)))) == [:indigo]
  expect unneeded_inks(Separation().target(List.filled(spot_count, gray(0)))) == []
}
