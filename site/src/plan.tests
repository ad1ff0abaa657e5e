import ./picture { Picture }
import ./support/three_spots { three_spots }
import ./words

test "each page marks the block, which is the mirror image of the paper" {
  design = three_spots()
  expect [599, 598, 597].map(spot => fate_of(design, 0, spot)) == [:cut, :standing, :standing]
  expect [599, 598, 597].map(spot => fate_of(design, 1, spot)) == [:gone, :cut, :standing]
  expect spots_to_cut(design, 1) == [598]
}

test "the calavera's four rounds have these areas to cut" {
  design = Picture.calavera.design()
  expect [0, 1, 2, 3].map(round => words.area(spots_to_cut(design, round).size))
    == ["64.6 cm²", "25.4 cm²", "39.0 cm²", "76.9 cm²"]
}
