import json
import ./stone { Lip }

// Basin 0 stands above 1 and 2, which share a low lip. Only 2 has a way off the hill.
const to_left = 0
const to_right = 1
const between = 2
const off_hill = 3

fn fork() -> Hill {
  var stone = Stone([20, 0, 0])
  stone.add_lip(Lip { upper: 0, lower: 1 }, 5)
  stone.add_lip(Lip { upper: 0, lower: 2 }, 7)
  stone.add_lip(Lip { upper: 1, lower: 2 }, 4)
  stone.add_lip(Lip { upper: 2, lower: none }, 9)
  Hill(stone)
}

fn Hill.pour_in(edit self, count: Int, dye: Dye = :gold) {
  for _ in 0..count { @release(0, dye) }
  @rest()
}

fn Hill.rest(edit self) {
  for _ in 0..200 { @tick() }
}

fn Hill.depths(self) -> List<Int> { @water.map(drops => drops.total()) }

test "a drop is in a fall until it lands" {
  var hill = fork()
  hill.release(0, :rose)
  for _ in 1..fall_ticks { hill.tick() }
  expect hill.falls.size == 1 and hill.depths() == [0, 0, 0]
  hill.tick()
  expect hill.falls.is_empty() and hill.water[0] == Drops { rose: 1 }
}

test "basins fill, spill, merge, and then spill as one" {
  var hill = fork()
  hill.pour_in(5)
  expect hill.depths() == [5, 0, 0]
  hill.pour_in(6)
  expect hill.depths() == [5, 4, 2] and not hill.pool_around(1).is_lake()
  hill.pour_in(8)
  expect hill.depths() == [5, 7, 7] and hill.pool_around(1).basins == [1, 2]
  hill.pour_in(5)
  expect hill.depths() == [5, 9, 9] and hill.gone == Drops { gold: 1 }
}

test "even a flood that tops every lip leaves by the lowest alone" {
  var hill = fork()
  hill.pour_in(20)
  expect hill.stains[to_left] == Drops { gold: 15 }
  expect hill.stains[to_right] == Drops {}
}

test "notching another lip or raising this one turns the stream, and the old stain stays" {
  var hill = fork()
  hill.pour_in(7)
  (lip, change, spilled) = each((to_right, -3, 4), (to_left, 3, 1))
  hill.carve(lip, change)
  hill.pour_in(3)
  expect hill.stains[to_left] == Drops { gold: 2 }
  expect hill.stains[to_right] == Drops { gold: spilled }
}

test "a lake that's drained parts at its lip" {
  var hill = fork()
  hill.pour_in(23)
  hill.carve(off_hill, -7)
  hill.rest()
  expect hill.depths() == [5, 4, 2] and hill.gone.total() == 12
  expect not hill.pool_around(1).is_lake()
}

test "a rim that's built through a lake parts it, and a notch joins it again" {
  var hill = fork()
  hill.pour_in(19)
  hill.carve(between, 10)
  hill.pour_in(2)
  expect hill.depths() == [5, 9, 7] and not hill.is_drowned(between)
  hill.carve(between, -10)
  hill.rest()
  expect hill.depths() == [5, 8, 8] and hill.is_drowned(between)
}

test "a dam backs the water up into the basin above" {
  var hill = fork()
  hill.carve(off_hill, 21)
  hill.pour_in(72)
  expect hill.depths() == [10, 30, 30] and hill.gone.total() == 2
}

test "a sixth of what stands above the outlet spills at each tick, rounded up" {
  var hill = fork()
  for _ in 0..65 { hill.release(0, :gold) }
  for _ in 0..fall_ticks { hill.tick() }
  expect hill.depths() == [55, 0, 0] and hill.just_crossed().size == 10
  hill.tick()
  expect hill.depths() == [46, 0, 0] and hill.just_crossed().size == 9
}

test "a still lake mingles its colors, and pools that a rim parts don't" {
  var hill = fork()
  is_parted = each(true, false)
  if is_parted { hill.carve(between, 6) }
  for _ in 0..9 {
    hill.release(1, :gold)
    hill.release(2, :rose)
  }

  hill.rest()
  expect hill.depths() == [0, 9, 9]
  expect (hill.water[1].rose == 0) == is_parted
}

// The lake of basins 1 and 2 is gold and rose, and a notch then lets 12 of its 18 drops out to sea.
fn drained() -> (Hill, Pool, List<Drops>) {
  var hill = fork()
  for _ in 0..9 {
    hill.release(1, :gold)
    hill.release(2, :rose)
  }

  hill.rest()
  (lake, earlier) = (hill.pool_around(1), copy hill.water)
  hill.carve(off_hill, -7)
  hill.rest()
  hill.carve(off_hill, 7)
  expect hill.depths() == [0, 4, 2]
  (hill, lake, earlier)
}

test "a lake that has drained and parted is refilled from the sea, in its old colors" {
  var (hill, lake, earlier) = drained()
  stains = copy hill.stains
  hill.refill(lake, earlier)
  expect hill.depths() == [0, 9, 9] and lake.drops_in(hill.water) == Drops { gold: 9, rose: 9 }
  expect hill.gone == Drops {} and hill.released.total() == 18 and hill.stains == stains
}

test "a color that has flowed in since stays, and the lake is refilled no higher than it was" {
  var (hill, lake, earlier) = drained()
  newcomers = each(5, 12)
  for _ in 0..newcomers { hill.release(2, :indigo) }
  hill.rest()
  hill.refill(lake, earlier)
  expect hill.depths() == [0, 9, 9] and lake.drops_in(hill.water).indigo == newcomers
  expect hill.gone.total() == newcomers
}

test "a pool gets back only as many of its own color as the sea has, and none from another pool" {
  var hill = fork()
  in_the_sea = each(0, 3, 7)
  hill.carve(between, 10)
  for _ in 0..9 + in_the_sea { hill.release(2, :gold) }
  hill.rest()
  hill.pour_in(5, dye: each(Dye.gold, Dye.rose))
  (pool, earlier) = (hill.pool_around(0), copy hill.water)
  hill.carve(to_left, -4)
  hill.rest()
  hill.refill(pool, earlier)
  back = if earlier[0].gold > 0 { min(in_the_sea, 4) } else { 0 }
  expect hill.depths() == [1 + back, 4, 9] and hill.gone.total() == in_the_sea - back
}

// A hill with drops in pools, over a lip, from a spring and gone, and a lip that's been notched.
fn busy() -> Hill {
  var hill = fork()
  hill.pour_in(30)
  hill.carve(off_hill, -2)
  for _ in 0..20 {
    hill.release(0, :rose)
    hill.tick()
  }

  hill
}

test "a hill that's brought back goes on just as it would have" {
  var hill = busy()
  var back = Hill.restore(fork().stone, hill.snapshot()) else panic("the save is sound")
  for _ in 0..50 {
    expect back.stone == hill.stone and json.encode(back.snapshot()) == json.encode(hill.snapshot())
    hill.tick()
    back.tick()
  }
}

test "a save whose drops don't add up for each color is refused" {
  var saved = busy().snapshot()
  match each(0..7) {
    0 => saved.water[1].gold += 1
    1 => saved.water[1].gold -= 1
    2 => saved.gone.indigo += 1
    3 => saved.released.turquoise += 1
    4 => _ = saved.falls.pop()
    // The drops of all colors together still add up.
    5 => saved.falls[0].dye = :indigo
    else => saved.water.fill(Drops { gold: 1 << 56 })
  }

  expect Hill.restore(fork().stone, saved) is none
}

test "a saved lip has to stand 1 to 96 steps above the higher floor beside it" {
  var saved = busy().snapshot()
  height = each(Int.min_value(), 20, 21, 116, 117, Int.max_value())
  saved.heights[to_left] = height
  expect (Hill.restore(fork().stone, saved) is not none) == [21, 116].has(height)
}

test "a save with a basin or a lip too many is refused" {
  var saved = busy().snapshot()
  match each(0..3) {
    0 => saved.water.push(Drops {})
    1 => saved.stains.push(Drops {})
    else => saved.heights.push(5)
  }

  expect Hill.restore(fork().stone, saved) is none
}

test "a save with a drop that couldn't be in the air is refused" {
  var saved = busy().snapshot()
  sound = Fall { ..saved.falls[0], source: :lip(to_left), into: 1 }
  fall = each(
    sound,
    Fall { ..sound, lands_at: saved.ticks },
    Fall { ..sound, lands_at: saved.ticks + 13 },
    Fall { ..sound, source: :lip(4) },
    Fall { ..sound, into: 2 },
    Fall { ..sound, into: none },
    Fall { ..sound, source: :spring, into: 3 },
    Fall { ..sound, source: :spring, into: none },
  )
  saved.falls[0] = fall
  expect (Hill.restore(fork().stone, saved) is not none) == (fall == sound)
}
