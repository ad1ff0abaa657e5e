fn marked(spots: [Spot]) -> List<u8> {
  List.filled_by(spot_count, spot => if spots.has(spot) { u8(1) } else { u8(0) })
}

test "spots join along their sides, but not at corners or round the edge" {
  areas = number_areas(marked([5, 6, 606, 1207, 1799, 1800]))
  expect [5, 6, 606, 1207, 1799, 1800].map(spot => areas[spot]) == [2, 2, 2, 3, 4, 5]
  expect sizes(areas) == [0, 359_994, 3, 1, 1, 1]
}

test "specks go, and larger areas stay" {
  var tones = marked([5, 6, 606, 2000, 2001])
  remove_specks(edit tones, 3)
  expect tones == marked([5, 6, 606])
}
