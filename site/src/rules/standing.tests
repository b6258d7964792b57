import ./stone { Lip }

// Three basins on one floor. The lips are 0-1 at 4, 1-2 at 6, 0-2 at 7, and 2 to the outside.
fn standing(depths: [Size], way_out: Int) -> List<Int> {
  var stone = Stone([0, 0, 0])
  stone.add_lip(Lip { upper: 0, lower: 1 }, 4)
  stone.add_lip(Lip { upper: 1, lower: 2 }, 6)
  stone.add_lip(Lip { upper: 0, lower: 2 }, 7)
  stone.add_lip(Lip { upper: 2, lower: none }, way_out)
  standing_levels(stone, depths.map(gold => Drops { gold }))
}

test "water that's below its outlet all stays" {
  expect standing([3, 0, 6], 9) == [3, 0, 6]
  expect standing([8, 7, 8], 9) == [8, 7, 8]
}

test "water above an outlet is lifted away, and doesn't reach the next basin" {
  expect standing([9, 1, 0], 9) == [4, 1, 0]
  expect standing([9, 10, 11], 9) == [9, 9, 9]
}

test "a lake parts as it sinks, and keeps what's behind its lips" {
  expect standing([9, 9, 9], 2) == [6, 6, 2]
}

test "a bare lip inside a lake is no outlet" { expect standing([8, 7, 6], 9) == [8, 7, 6] }

test "a bare lip inside a lake becomes an outlet if the lake parts" {
  var stone = Stone([0, 0, 0])
  stone.add_lip(Lip { upper: 0, lower: 1 }, 8)
  stone.add_lip(Lip { upper: 1, lower: 2 }, 3)
  stone.add_lip(Lip { upper: 0, lower: 2 }, 6)
  stone.add_lip(Lip { upper: 2, lower: none }, 4)
  expect standing_levels(stone, [9, 9, 5].map(gold => Drops { gold })) == [6, 4, 4]
}
