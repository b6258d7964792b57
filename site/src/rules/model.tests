// Tries the rules on generated hills, against a slow model that knows nothing of pools.
import ./drops { Dye }
import ./hill { Hill }
import ./stone { Lip, Stone }

const basin_count = 7

pub type Basin = Size where it < basin_count
pub type Height = Int where 1 <= it <= 12
pub type Change = Int where -12 <= it <= 12
pub data Gap { upper: Basin, lower: Basin, rise: Height }
pub type Step = release(Basin, Dye, Height) | carve(u8, Change) | wait(Height)

// A gap from a basin to itself stands for one that leads off the hill.
pub fn build(floors: [Height], gaps: [Gap]) -> Hill {
  var stone = Stone(List.filled_by(basin_count, basin => Int(floors.get(basin) else 1)))
  for gap in gaps {
    lower: Size? = if gap.lower == gap.upper { none } else { gap.lower }
    stone.add_lip(Lip { upper: gap.upper, lower }, gap.rise)
  }

  for upper in 0..basin_count { stone.add_lip(Lip { upper, lower: none }, 25) }

  Hill(stone)
}

pub fn play(edit hill: Hill, steps: [Step]) {
  for step in steps {
    match step {
      :release(basin, dye, count) => for _ in 0..count { hill.release(basin, dye) }
      :carve(lip, change) => hill.carve(lip % hill.stone.lips.size, change)
      :wait(ticks) => for _ in 0..ticks { hill.tick() }
    }
  }
}

pub fn levels(hill: Hill) -> List<Int> {
  List.filled_by(hill.water.size, basin => hill.level(basin))
}

pub fn come_to_rest(edit hill: Hill) {
  for _ in 0..5000 {
    before = levels(hill)
    hill.tick()
    if hill.falls.is_empty() and levels(hill) == before { return }
  }

  panic("the water never came to rest")
}

// The highest that each basin can stand: of all routes off the hill, the least of their top lips.
pub fn full_levels(stone: Stone) -> List<Int> {
  var full = List.filled(stone.floors.size, Int.max_value()), before = List<Int>()
  while full != before {
    before = full
    for id, lip in stone.lips {
      height = stone.heights[id]
      if lip.lower is some(lower) {
        full[lip.upper] = min(full[lip.upper], max(height, full[lower]))
        full[lower] = min(full[lower], max(height, full[lip.upper]))
      } else {
        full[lip.upper] = min(full[lip.upper], height)
      }
    }
  }

  full
}

// Names each basin's pool by its first basin, going by nothing but levels and heights.
pub fn pool_names(hill: Hill) -> List<Int> {
  surfaces = levels(hill)
  var names = List.filled_by(surfaces.size, basin => Int(basin)), before = List<Int>()
  while names != before {
    before = names
    for id, lip in hill.stone.lips {
      lower = lip.lower else continue
      if min(surfaces[lip.upper], surfaces[lower]) < hill.stone.heights[id] { continue }
      name = min(names[lip.upper], names[lower])
      names[lip.upper] = name
      names[lower] = name
    }
  }

  names
}

test "water comes to rest, and then is flat wherever it stands above a lip" (
  floors: List<Height>,
  gaps: List<Gap>,
  steps: List<Step>,
) {
  var hill = build(floors, gaps)
  play(edit hill, steps)
  come_to_rest(edit hill)
  for id, lip in hill.stone.lips {
    highest = max(hill.level(lip.upper), hill.level(lip.lower else lip.upper))
    expect hill.is_drowned(id) or highest <= hill.stone.heights[id]
  }

  for basin in 0..basin_count {
    expect hill.pool_around(basin).basins.all(other => hill.level(other) <= hill.level(basin) + 1)
  }
}

test "a hill that's flooded drains to just the levels that its lips can hold" (
  floors: List<Height>,
  gaps: List<Gap>,
  steps: List<Step>,
) {
  var hill = build(floors, gaps)
  play(edit hill, steps)
  for basin in 0..basin_count {
    for _ in 0..150 { hill.release(basin, :indigo) }
  }

  come_to_rest(edit hill)
  expect levels(hill) == full_levels(hill.stone)
}

fn low_gaps(pairs: [(Basin, Basin)]) -> List<Gap> {
  pairs.map(((upper, lower)) => Gap { upper, lower, rise: 1 })
}

test "an odd drop doesn't wander for ever in a lake that isn't full" {
  var hill = build([2], low_gaps([(0, 1), (0, 2), (2, 1), (1, 3)]))
  play(edit hill, [:release(0, :gold, 5)])
  come_to_rest(edit hill)
  expect hill.gone.total() == 0
}

test "an odd drop finds the outlet, though another is stuck behind a lip" {
  var hill = build([2], low_gaps([(2, 1), (0, 3), (2, 2), (0, 1), (3, 1)]))
  play(edit hill, [:release(0, :gold, 12)])
  come_to_rest(edit hill)
  expect levels(hill)[..4] == [3, 2, 2, 2]
}
