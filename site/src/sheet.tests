import ./grid { spot_at }

test "each spot's color comes from the inks that reached it, in order" {
  var block = Block(), sheet = Sheet()
  block.roll([spot_at(0, 0), spot_at(1, 0)])
  sheet.print(edit block, :yellow, 1)
  block.roll([spot_at(1, 0), spot_at(2, 0)])
  sheet.print(edit block, :turquoise, 2)

  expect sheet.inks_at(spot_at(599, 0)) == [:yellow]
  expect sheet.inks_at(spot_at(598, 0)) == [:yellow, :turquoise]
  expect sheet.color_at(spot_at(598, 0)) == Color { red: 51, green: 162, blue: 141 }
  expect sheet.color_at(spot_at(597, 0)) == Color { red: 50, green: 169, blue: 173 }
  expect sheet.color_at(spot_at(596, 0)) == ink.paper
  expect sheet.color_at(spot_at(1, 0)) == ink.paper
}
