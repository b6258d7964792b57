// Tries routes on generated hills, against the real water and against a slow model.
import random { Rng }
import ./hill { Hill }
import ./model { Basin, Gap, Height, Step }
import ./routes { follow_a_drop, pour, route_on }
import ./stone { Lip, Stone }

// Its few heights make many ties, and its lakes are often part full.
fn crowded_hill(edit rng: Rng) -> Hill {
  count = 2 + rng.below(8)
  var stone = Stone(List.filled_by(count, _ => rng.below(3)))
  for _ in 0..count * 2 {
    (upper, lower) = (Size(rng.below(count)), Size(rng.below(count)))
    stone.add_lip(Lip { upper, lower: if lower == upper { none } else { lower } }, 1 + rng.below(4))
  }

  for upper in 0..count { stone.add_lip(Lip { upper, lower: none }, 4 + rng.below(4)) }
  var hill = Hill(stone)
  for _ in 0..rng.below(count * 6) { hill.release(Size(rng.below(count)), :rose) }
  hill
}

// Each drop that stays takes up one of its room, and once that many have been added, each that
// leaves the hill goes by its spillways. routes.tests shows how one can leave sooner.
pub fn expect_true_route(take still: Hill, basin: Size) {
  var hill = still
  (route, gone) = (route_on(hill, basin), hill.gone.total())
  for _ in 0..route.room { pour(edit hill, basin, 1) }
  early = hill.gone.total() - gone
  expect route_on(hill, basin).room == early
  for _ in 0..early + 3 {
    (before, room) = (hill.gone.total(), route_on(hill, basin).room)
    crossed = follow_a_drop(edit hill, basin)
    if hill.gone.total() > before {
      expect crossed == route.spillways()
    } else {
      expect route.spillways()[..crossed.size] == crossed and route_on(hill, basin).room == room - 1
    }
  }

  expect route_on(hill, basin).spillways() == route.spillways()
}

test "on a hill at rest, drops end up spilling over just a route's spillways" (
  floors: List<Height>,
  gaps: List<Gap>,
  steps: List<Step>,
  basin: Basin,
) {
  var hill = model.build(floors, gaps)
  model.play(edit hill, steps)
  model.come_to_rest(edit hill)
  expect_true_route(hill, basin)
}

test "a route is true among many ties" (seed: Int) {
  var rng = random.new(seed)
  for _ in 0..5 {
    var hill = crowded_hill(edit rng)
    model.come_to_rest(edit hill)
    expect_true_route(hill, Size(rng.below(hill.water.size)))
  }
}

// ## The model

// The basins that can be reached from the first, over lips that pass a test.
fn reach(stone: Stone, first: Size, is_open: fn(Size) -> Bool) -> Set<Size> {
  var found = Set.of([first])
  for _ in stone.floors {
    for id, lip in stone.lips {
      if lip.lower is some(lower) and is_open(id) and (found.has(lip.upper) or found.has(lower)) {
        found.add(lip.upper)
        found.add(lower)
      }
    }
  }

  found
}

fn pool_of(stone: Stone, levels: [Int], basin: Size) -> Set<Size> {
  reach(stone, basin, id => {
    lip = stone.lips[id]
    min(levels[lip.upper], levels[lip.lower else lip.upper]) >= stone.heights[id]
  })
}

fn outlets(stone: Stone, pool: Set<Size>) -> List<Size> {
  List.filled_by(stone.lips.size, id => Size(id)).filter(id => {
    lip = stone.lips[id]
    pool.has(lip.upper) != (lip.lower is some(lower) and pool.has(lower))
  })
}

// A basin loses its top drop for as long as that could leave its pool over lower lips.
fn without_excess(hill: Hill) -> List<Int> {
  stone = hill.stone
  var levels = model.levels(hill)
  for basin, edit level in levels {
    ways_out = outlets(stone, pool_of(stone, model.levels(hill), basin))
    while ways_out.any(way => {
      near = reach(stone, basin, id => stone.heights[id] < level and not ways_out.has(id))
      stone.heights[way] < level and outlets(stone, near).has(way)
    }) {
      level -= 1
    }
  }

  levels
}

// Adds drops until one leaves the hill. Returns the lips that it spilled over, and how many stayed.
fn model_route(hill: Hill, first: Size) -> (List<Size>, Int) {
  stone = hill.stone
  var levels = without_excess(hill), room = 0, basin = first, spillways = List<Size>()
  loop {
    pool = pool_of(stone, levels, basin)
    outlet = outlets(stone, pool).min_by(id => (stone.heights[id], id)) else panic("no way out")
    var lowest = basin
    for member in pool {
      if levels[member] < levels[lowest] { lowest = member }
    }

    if levels[lowest] < stone.heights[outlet] {
      levels[lowest] += 1
      (room, basin, spillways) = (room + 1, first, [])
    } else {
      spillways.push(outlet)
      lip = stone.lips[outlet]
      basin = if pool.has(lip.upper) { lip.lower else return (spillways, room) } else { lip.upper }
    }
  }
}

test "while the water runs and lips are carved, a route is the model's" (seed: Int) {
  var rng = random.new(seed), hill = crowded_hill(edit rng)
  for _ in 0..11 { hill.tick() }
  for _ in 0..12 {
    if rng.below(2) == 0 {
      hill.carve(Size(rng.below(hill.stone.lips.size)), rng.between(-3, 3))
    } else {
      hill.tick()
    }

    basin = Size(rng.below(hill.water.size))
    route = route_on(hill, basin)
    expect (route.spillways(), route.room) == model_route(hill, basin)

    // Its path is unbroken, stays within its pools, and takes its spillways in order.
    var at: Size? = basin
    for step in route.path {
      expect at == step.basin and hill.stone.lips[step.lip].touches(step.basin)
      expect route.stages.any(stage => stage.basins.has(step.basin))
      at = hill.stone.lips[step.lip].across(step.basin)
    }

    expect at is none
    expect route.path.map(step => step.lip).filter(lip => route.spillways().has(lip))
      == route.spillways()
  }
}
