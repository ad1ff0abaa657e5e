import ./grid { spot_at }

test "a carved spot takes no ink, and the rest prints in mirror image" {
  var block = Block()
  block.carve([spot_at(11, 5)], 1)
  block.roll([spot_at(10, 5), spot_at(11, 5)])
  contacts = block.press()
  expect contacts[spot_at(587, 5)..spot_at(590, 5)] == [:dry_lino, :groove, :ink]
  expect contacts.count(it => it == :ink) == 1
  expect not block.has_ink()
}

test "carving takes wet ink away with the lino" {
  var block = Block()
  block.roll([7])
  expect block.has_ink()
  block.carve([7], 1)
  expect not block.has_ink()
}

test "a spot that's cut twice belongs to the first stroke" {
  var block = Block()
  block.carve([7], 1)
  block.carve([7, 8], 2)
  expect block.carved_by(7) == 1 and block.carved_by(8) == 2 and block.carved_by(9) is none
}
