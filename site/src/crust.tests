import ./rules/stone { Lip }

// One basin, whose lips all lead off the hill, after this many drops have been released in it.
fn weathered(rises: [Int], drops: Int) -> Hill {
  var stone = Stone([0])
  for rise in rises { stone.add_lip(Lip { upper: 0, lower: none }, rise) }
  var basin = Hill(stone), crust = Crust(rises.size)
  for tick in 0..drops + 30 {
    if tick < drops { basin.release(0, :gold) }
    basin.tick()
    crust.grow(edit basin)
  }

  basin
}

test "a lip gains a layer from its 450th drop, and a dry one stays as it is" {
  expect weathered([20, 21], 20 + 449).stone.heights == [20, 21]
  expect weathered([20, 21], 20 + 450).stone.heights == [22, 21]
}

test "the stream then moves to the lip that has become the lowest" {
  expect weathered([20, 21], 500).stains.map(stain => stain.total()) == [450, 29]
}

test "a lip that grows too tall breaks, but a dam that was built higher stands" {
  expect weathered([38], 38 + 450).stone.heights == [17]
  expect weathered([60], 1000).stone.heights == [60]
}

test after_layer {
  1  => 3
  37 => 39
  38 => 17
  39 => 17
  40 => 40
  96 => 96
}

test "each later layer takes another 450 drops" {
  // Two of the drops stay in the basin, behind the first layer.
  expect weathered([20], 22 + 899).stone.heights == [22]
  expect weathered([20], 22 + 900).stone.heights == [24]
}

test "each drop of a flood counts, though many cross at once" {
  var stone = Stone([0])
  stone.add_lip(Lip { upper: 0, lower: none }, 20)
  var basin = Hill(stone), crust = Crust(1)
  for _ in 0..24 + 3 * 450 + 100 { basin.release(0, :gold) }
  for _ in 0..100 {
    basin.tick()
    crust.grow(edit basin)
  }

  expect basin.stone.heights == [26]
}

test "lips get their first layers at different times" {
  expect Set.of(Crust(100).drops_until_layer).size == 100
}
