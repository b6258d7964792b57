import ./stone { Lip }

// Three basins on one floor. The lips are 0-1 at 4, 1-2 at 6, 0-2 at 7, and 2 to the outside at 9.
fn triangle() -> Stone {
  var stone = Stone([0, 0, 0])
  stone.add_lip(Lip { upper: 0, lower: 1 }, 4)
  stone.add_lip(Lip { upper: 1, lower: 2 }, 6)
  stone.add_lip(Lip { upper: 0, lower: 2 }, 7)
  stone.add_lip(Lip { upper: 2, lower: none }, 9)
  stone
}

fn filled(depths: [Size]) -> List<Drops> { depths.map(gold => Drops { gold }) }

test "neighbors are one pool only when both have reached the lip between them" {
  expect Pool.around(triangle(), filled([5, 3, 0]), 0).basins == [0]
  expect Pool.around(triangle(), filled([3, 5, 0]), 0).basins == [0]
  expect Pool.around(triangle(), filled([4, 4, 0]), 0).basins == [0, 1]
  expect Pool.around(triangle(), filled([6, 6, 6]), 2).basins == [2, 1, 0]
}

test "a lake's outlet is the lowest lip that leads out of it, and not a dry one inside it" {
  (depths, lip) = each(([0, 0, 0], 0), ([4, 4, 0], 1), ([6, 6, 6], 3))
  pool = Pool.around(triangle(), filled(depths.map(depth => Size(depth))), 0)
  expect pool.lowest_outlet(triangle())?.lip == lip
}

test "a tie goes to the same lip, whichever basin the lake is found from" {
  var stone = triangle()
  stone.carve(2, -1)
  expect Pool.around(stone, filled([4, 4, 0]), each(0, 1)).lowest_outlet(stone)?.lip == 1
}

test "a basin with no lips has no outlet" {
  stone = Stone([0])
  expect Pool.around(stone, filled([3]), 0).lowest_outlet(stone) is none
}
