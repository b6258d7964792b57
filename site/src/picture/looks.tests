import shading { Rgb, vec2 }
import ../rules/census { Sounding }

test "each basin is given just the lips in its own front rim" {
  world = World(1)
  var next = 0
  for id, basin in Looks(world).basins {
    expect basin.first_lip == next
    expect world.terraces.lips[basin.first_lip..basin.end_lip].all(lip => lip.upper == id)
    next = basin.end_lip
  }

  expect next == world.terraces.lips.size
}

test "the lips that look drowned or stained are the ones that are" {
  world = World(1)
  for id, spillway in Looks(world).spillways {
    expect (spillway.drowned > 0.5) == world.hill.is_drowned(id)
    expect (spillway.stain.a > 0) == (world.hill.stains[id].total() > 0)
  }
}

test "a stain has the color of what crossed it, and a drowned rim that of the water beyond" {
  world = World(1)
  looks = Looks(world)
  for id, spillway in looks.spillways {
    if spillway.stain.a > 0 {
      expect are_alike(spillway.stain.rgb(), tints.of_drops(world.hill.stains[id]))
    }

    if world.hill.is_drowned(id) and world.terraces.lips[id].lower is some(lower) {
      expect are_alike(spillway.beyond, looks.basins[lower].tint)
    }
  }
}

fn are_alike(a: Rgb, b: Rgb) -> Bool {
  (a.r - b.r).abs() + (a.g - b.g).abs() + (a.b - b.b).abs() < 0.001
}

test "stains keep up with the drops that cross them" {
  var world = World(1), looks = Looks(world)
  for _ in 0..10 {
    for _ in 0..30 { world.tick() }
    looks.follow(world, 0.25)
  }

  expect looks.spillways.map(spillway => spillway.stain)
    == Looks(world).spillways.map(spillway => spillway.stain)
}

test "once its spring is carried off, a stream fades and its pool darkens" {
  var world = World(1), looks = Looks(world)
  basin = copy world.springs[0].basin
  outlet = Sounding(world.hill, basin).outlet else panic("each basin has an outlet")
  bright = copy looks.basins[basin].tint
  expect looks.spillways[outlet].flow > 0.1

  world.move_spring(0, vec2(44, 45))
  for _ in 0..30 * 20 {
    world.tick()
    looks.follow(world, 0.05)
  }

  expect looks.spillways[outlet].flow < 0.001
  expect looks.basins[basin].tint.g < 0.7 * bright.g
}

test "a notch and a raised rim still show on a hill that's brought back" {
  var world = World(1)
  world.carve(900, -12)
  world.carve(901, 12)
  looks = Looks(World.restore(world.to_saved()) else panic("the save is sound"))
  expect looks.spillways[900].lift < -0.1 and looks.spillways[901].lift > 0.1
  expect looks.spillways.count(spillway => spillway.lift != 0) == 2
}
