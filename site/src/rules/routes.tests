import ./drops { Dye }
import ./hill { Hill }
import ./model
import ./stone { Lip }

pub const a = 0
pub const b = 1
pub const c = 2
pub const d = 3

pub const a_b = 0
pub const a_c = 1
pub const b_d = 2
pub const c_d = 3
pub const d_sea = 4

// The lips stand at 40, 45, 35, 32 and 10.
pub fn small_hill() -> Hill {
  var stone = Stone([30, 20, 20, 0])
  stone.add_lip(Lip { upper: a, lower: b }, 10)
  stone.add_lip(Lip { upper: a, lower: c }, 15)
  stone.add_lip(Lip { upper: b, lower: d }, 15)
  stone.add_lip(Lip { upper: c, lower: d }, 12)
  stone.add_lip(Lip { upper: d, lower: none }, 10)
  Hill(stone)
}

pub fn route_on(hill: Hill, basin: Size) -> Route {
  Route.from(Relief(hill.stone, hill.water), basin) else panic("each basin has a way to the sea")
}

pub fn pour(edit hill: Hill, basin: Size, count: Int, dye: Dye = :gold) {
  for _ in 0..count { hill.release(basin, dye) }
  model.come_to_rest(edit hill)
}

// Adds one drop, and returns the lips that drops then spill over, in order.
pub fn follow_a_drop(edit hill: Hill, basin: Size) -> List<Size> {
  hill.release(basin, :gold)
  var crossed = List<Size>(), before = List<Int>()
  while not hill.falls.is_empty() or model.levels(hill) != before {
    before = model.levels(hill)
    hill.tick()
    crossed += hill.just_crossed()
  }

  crossed
}

test "a dry hill's route has room for just the drops that it then takes" {
  var hill = small_hill()
  expect route_on(hill, a).spillways() == [a_b, b_d, d_sea] and route_on(hill, a).room == 35
  for _ in 0..35 { pour(edit hill, a, 1) }
  expect hill.gone.total() == 0
  expect follow_a_drop(edit hill, a) == [a_b, b_d, d_sea] and hill.gone.total() == 1
  expect route_on(hill, a).room == 0
  expect hill.stains[a_b] == Drops { gold: 26 } and hill.stains[b_d] == Drops { gold: 11 }
}

test "the water that's there takes up room, and drops in the air don't" {
  var hill = small_hill()
  for (basin, count) in [(a, 10), (b, 4), (d, 10)] { pour(edit hill, Size(basin), count) }
  hill.release(b, :rose)
  expect route_on(hill, a).room == 11
}

test "water above an outlet takes up no room" {
  var hill = small_hill()
  hill.carve(b_d, 12)
  for _ in 0..40 { hill.release(a, :gold) }
  for _ in 0..12 { hill.tick() }
  expect hill.level(a) == 65 and route_on(hill, a).room == 52
}

test "pools that fill back to their lip are one lake, which spills from the basin upstream" {
  var hill = small_hill()
  hill.carve(b_d, 12)
  expect route_on(hill, a).stages == [
    Stage { basins: [a, b], spillway: a_c },
    Stage { basins: [c], spillway: c_d },
    Stage { basins: [d], spillway: d_sea },
  ]
  expect route_on(hill, a).room == 62 and route_on(hill, b).room == 62
  expect route_on(hill, a).path.map(step => (step.basin, step.lip))
    == [(a, a_c), (c, c_d), (d, d_sea)]
  expect route_on(hill, b).spillways() == [a_c, c_d, d_sea]
  expect route_on(hill, b).path.map(step => (step.basin, step.lip))
    == [(b, a_b), (a, a_c), (c, c_d), (d, d_sea)]
}

test "a tie goes to the first lip" {
  var hill = small_hill()
  hill.carve(a_c, -5)
  expect route_on(hill, a).spillways() == [a_b, b_d, d_sea]
}

test "a neighbor that's full to a tied lip joins the pool, and brings its own outlet" {
  var stone = Stone([0, 0])
  stone.add_lip(Lip { upper: 1, lower: none }, 5)
  stone.add_lip(Lip { upper: 0, lower: none }, 5)
  stone.add_lip(Lip { upper: 0, lower: 1 }, 5)
  var hill = Hill(stone)
  (beside, spillway) = each((4, 1), (5, 0))
  pour(edit hill, 1, beside)
  expect route_on(hill, 0).spillways() == [Size(spillway)] and route_on(hill, 0).room == 5
  pour(edit hill, 0, 5)
  expect follow_a_drop(edit hill, 0) == [Size(spillway)]
}

// The drop joins the lake to the pool above for a moment, and is then drawn to the outlet.
test "a drop can slip over a spillway just before its lake is full, and the room stays true" {
  var stone = Stone([0, 0, 0, 1])
  stone.add_lip(Lip { upper: 2, lower: none }, 3)
  stone.add_lip(Lip { upper: 3, lower: 0 }, 3)
  stone.add_lip(Lip { upper: 1, lower: 2 }, 1)
  stone.add_lip(Lip { upper: 2, lower: 0 }, 3)
  stone.add_lip(Lip { upper: 0, lower: 1 }, 2)
  var hill = Hill(stone)
  pour(edit hill, 1, 1)
  expect route_on(hill, 3).spillways() == [1, 0] and route_on(hill, 3).room == 11
  for _ in 0..10 { pour(edit hill, 3, 1) }
  expect follow_a_drop(edit hill, 3) == [1, 0] and route_on(hill, 3).room == 1
  expect follow_a_drop(edit hill, 3) == [1] and route_on(hill, 3).room == 0
  expect follow_a_drop(edit hill, 3) == [1, 0]
}

test "a basin with no way to the sea has no route" {
  var stone = Stone([0, 0])
  stone.add_lip(Lip { upper: 0, lower: 1 }, 5)
  expect Route.from(Relief(stone, Hill(stone).water), 0) is none
}
