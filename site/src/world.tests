test "each of eight springs releases four drops a second" {
  var world = World(1)
  before = world.hill.released
  for _ in 0..ticks_per_second { world.tick() }
  expect world.springs.size == 8
  for dye in Dye.all {
    expect world.hill.released.count(dye) == before.count(dye) + 2 * 4
  }
}

test "left alone for ten minutes, streams spread over the hill, unless the crust is turned off" {
  set_time_limit(2m)
  var world = World(2)
  world.grows_crust = each(true, false)
  heights = copy world.hill.stone.heights
  for _ in 0..600 * ticks_per_second { world.tick() }
  expect (world.hill.stone.heights != heights) == world.grows_crust
  expect (world.hill.water.count(drops => drops.total() > 0) > 550) == world.grows_crust
}
