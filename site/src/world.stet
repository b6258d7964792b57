// A hill and its springs, with a place in the picture for each of their parts.
import random { Rng }
import shading { vec2 }
import ./crust { Crust }
import ./rules/drops { Dye }
import ./rules/hill { Hill }
import ./terraces { Terraces }

pub const ticks_per_second = 20

// A spring releases one drop in this many ticks.
const ticks_per_drop = 5

// Each spring has released this many drops before anyone looks, so that the hill isn't bare.
const head_start = 600

pub data Spring { basin: Size, dye: Dye }

// Where the springs begin, in the picture's units.
const first_springs: List<(F32, F32, Dye)> = [
  (44, 6, :turquoise),
  (33, 10, :rose),
  (56, 11, :gold),
  (23, 19, :indigo),
  (66, 20, :rose),
  (37, 24, :gold),
  (53, 25, :indigo),
  (17, 26, :turquoise),
]

pub type World {
  pub readonly terraces: Terraces,
  pub readonly hill: Hill,
  pub readonly springs: List<Spring>,
  pub grows_crust: Bool = true,
  crust: Crust,
}

pub fn World.new(seed: Int) -> World {
  var rng = random.new(seed)
  (layout, stone) = terraces.lay_out(edit rng)
  springs =
    first_springs.map(((x, y, dye)) => Spring { basin: layout.nearest_basin(vec2(x, y)), dye })
  var hill = Hill(stone)
  for _ in 0..head_start {
    for spring in springs { hill.release(spring.basin, spring.dye) }
    hill.tick()
  }

  crust = Crust(layout.lips.size)
  var world = World { terraces: layout, hill, springs, crust }
  for _ in 0..10 * ticks_per_second { world.tick() }
  world
}

pub fn World.tick(edit self) {
  for turn, spring in @springs {
    if (@hill.ticks + turn) % ticks_per_drop == 0 { @hill.release(spring.basin, spring.dye) }
  }

  @hill.tick()
  if @grows_crust { @crust.grow(edit @hill) }
}
