import ./stone { Lip }

// Basins in a row on one floor, with lips of these heights between them.
fn row(heights: [Int]) -> Stone {
  var stone = Stone(List.filled(heights.size + 1, 0))
  for upper, height in heights { stone.add_lip(Lip { upper, lower: upper + 1 }, height) }

  stone
}

fn leveled(stone: Stone, depths: [Size], favored: Size) -> List<Int> {
  var water = depths.map(gold => Drops { gold }), rng = random.new(1)
  for _ in 0..10 {
    for basin in reverse 0..depths.size {
      level_out(stone, edit water, Pool.around(stone, water, basin), favored, edit rng)
    }
  }

  water.map(drops => drops.total())
}

test "a lake comes to one level, and its odd drop goes to the favored basin" {
  expect leveled(row([2, 2]), [20, 5, 6], 0) == [11, 10, 10]
  expect leveled(row([2, 2]), [20, 5, 6], 2) == [10, 10, 11]
}

test "a lake that sinks below a lip parts there, and leaves the water behind it" {
  expect leveled(row([18, 2]), [18, 18, 4], 0) == [18, 11, 11]

  // Drops that are left above the lip are no longer in the lake, so they're left to overflow.
  expect leveled(row([18, 2]), [20, 20, 4], 0) == [20, 12, 12]
}

test "stirring mingles the colors, and leaves each basin as full as it was" {
  stone = row([2])
  var water: List<Drops> = [Drops { gold: 30 }, Drops { rose: 30 }], rng = random.new(1)
  for _ in 0..100 {
    stir(stone, edit water, Pool.around(stone, water, 0), edit rng)
  }

  expect water.all(drops => drops.total() == 30 and drops.gold > 5 and drops.rose > 5)
}
