test "each basin is given just the lips in its own front rim" {
  world = World(1)
  var next = 0
  for id, basin in Looks(world).basins {
    expect basin.first_lip == next
    expect world.terraces.lips[basin.first_lip..basin.end_lip].all(lip => lip.upper == id)
    next = basin.end_lip
  }

  expect next == world.terraces.lips.size
}

test "the lips that look drowned or stained are the ones that are" {
  world = World(1)
  for id, spillway in Looks(world).spillways {
    expect (spillway.drowned > 0.5) == world.hill.is_drowned(id)
    expect (spillway.stain.a > 0) == (world.hill.stains[id].total() > 0)
  }
}
