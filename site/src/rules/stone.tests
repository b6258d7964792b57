fn two_basins() -> Stone {
  var stone = Stone([10, 4])
  stone.add_lip(Lip { upper: 0, lower: 1 }, 5)
  stone.add_lip(Lip { upper: 1, lower: none }, 3)
  stone
}

test "a lip stands on the higher floor, and is in the rim of each basin beside it" {
  stone = two_basins()
  expect stone.heights == [15, 7]
  expect stone.rims[0] == [0]
  expect stone.rims[1] == [0, 1]
}

test "carving stops just above the floor, and at the tallest rim" {
  var stone = two_basins()
  stone.carve(0, -2)
  expect stone.heights == [13, 7]
  stone.carve(0, -50)
  expect stone.heights == [11, 7]
  stone.carve(1, 500)
  expect stone.heights == [11, 100]
}
