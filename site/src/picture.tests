import ./areas { number_areas, sizes }
import ./ink { layered }

test "a picture uses every tone, and each ink once, from light to dark" {
  design = each(ours).design()
  expect Set.of(design.tones).size == design.inks.size + 1
  expect design.tones.all(tone => tone <= design.inks.size)
  expect Set.of(design.inks).size == design.inks.size
  expect design.inks.is_sorted_by(it => -(it.pigment.red + it.pigment.green + it.pigment.blue))
}

test "no area is too small to find with a gouge" {
  counts = sizes(number_areas(each(ours).design().tones))
  expect counts[1..].filter(count => count < 60) == []
}

test "yellow still shows under the calavera's other three inks, when the marigold comes last" {
  expect layered([:yellow, :pink, :black, :marigold]) != layered([:pink, :black, :marigold])
}
