test "each of eight springs releases four drops a second" {
  var world = World(1)
  before = world.hill.released
  for _ in 0..ticks_per_second { world.tick() }
  expect world.springs.size == 8
  for dye in Dye.all {
    expect world.hill.released.count(dye) == before.count(dye) + 2 * 4
  }
}
