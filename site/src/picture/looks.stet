// How each basin and lip looks now. The world moves in whole drops, and these glide after it.
import shading { exp, mix }
import ../terraces { Terraces }
import ../world { World }
import ./basins { Basin }
import ./bends { Bend }
import ./courses { Courses }
import ./lanes { Lanes }
import ./rims { Spillway }
import ./tints

// `bends` make up the lines of routes, and `ringed` is the outlet of the pool under the pointer.
// `crossed` has the drops that each lip's stain was last mixed from.
pub type Looks {
  pub readonly basins: List<Basin>,
  pub readonly spillways: List<Spillway>,
  pub readonly bends: List<Bend> = [],
  pub ringed: Size? = none,
  pub readonly aimed: Size? = none,
  hatched: List<Size> = [],
  crossed: List<Int>,
}

pub fn Looks.new(world: World) -> Looks {
  lips = world.terraces.lips
  var looks = Looks {
    basins: List.filled_by(world.terraces.bowls.size, basin => Basin {
      bowl: world.terraces.bowls[basin],
      first_lip: u16(lips.partition_point(lip => lip.upper < basin)),
      end_lip: u16(lips.partition_point(lip => lip.upper <= basin)),
    }),
    spillways: world.terraces.spans.map(span => Spillway { span }),
    crossed: List.filled(lips.size, 0),
  }

  // Each part follows from the others, so they take a few rounds to agree.
  for _ in 0..8 { looks.follow(world, 60) }
  looks
}

pub fn Looks.follow(edit self, world: World, seconds: F32) {
  ease = 1 - exp(-7 * seconds)
  @follow_basins(world, ease)
  @follow_lips(world, ease)
  @blend_lakes(world, ease)
  @follow_falls(world, ease)
}

// Picks out the lip that a tool would strike.
pub fn Looks.aim_at(edit self, lip: Size?) {
  if @aimed is some(id) { @spillways[id].aim = 0 }
  if lip is some(id) { @spillways[id].aim = 1 }
  @aimed = lip
}

// Routes don't glide, since one that lagged would be untrue.
pub fn Looks.show_routes(edit self, shown: Courses, terraces: Terraces) {
  @bends = shown.bends(terraces)
  for id in @hatched { @basins[id].hatching = Lanes {} }
  for id, hatching in shown.lakes { @basins[id].hatching = hatching }
  @hatched = shown.lakes.keys()
}

fn Looks.follow_basins(edit self, world: World, ease: F32) {
  for id, edit basin in @basins {
    water = world.hill.water[id]
    if water.total() == 0 { continue }
    basin.hue =
      basin.hue.mix(tints.place_of(water), if basin.depth < 0.5 { 1 } else { ease * 0.15 })
    basin.depth = mix(basin.depth, F32(water.total()), ease)
    basin.freshness *= 1 - ease * 0.03

    // Deep water and still water are darker, so a stream stands out even on a hill that's full.
    gloom = 0.35 * min(basin.depth / 60, 1) + 0.65 * (1 - basin.freshness)
    basin.tint = tints.deepened(tints.at(basin.hue), gloom)
  }
}

// Most lips are at rest, and passing over those leaves a frame the time that routes need.
fn Looks.follow_lips(edit self, world: World, ease: F32) {
  for id, stain in world.hill.stains {
    was = @spillways[id]
    lift = mix(was.lift, lift_for(world.hill.stone.rise(id) - world.first_rises[id]), ease)
    drowned = mix(was.drowned, if world.hill.is_drowned(id) { 1 } else { 0 }, ease)
    if lift != was.lift or drowned != was.drowned or was.flow != 0 {
      edit spillway = @spillways[id]
      (spillway.lift, spillway.drowned) = (lift, drowned)
      spillway.flow *= 1 - ease
    }

    if stain.total() != @crossed[id] {
      @crossed[id] = stain.total()
      crossed = F32(stain.total())
      @spillways[id].stain = tints.of_drops(stain).with_alpha((crossed + 8) / (crossed + 40))
    }
  }
}

// A basin has few enough drops that its color wavers, so a lake's basins lean toward each other's.
fn Looks.blend_lakes(edit self, world: World, ease: F32) {
  for id, lip in world.terraces.lips {
    if @spillways[id].drowned < 0.001 { continue }
    lower = lip.lower else continue
    hue = @basins[lip.upper].hue.mix(@basins[lower].hue, 0.5)
    freshness = max(@basins[lip.upper].freshness, @basins[lower].freshness)
    for side in [lip.upper, lower] {
      edit basin = @basins[side]
      (basin.hue, basin.freshness) =
        (basin.hue.mix(hue, ease), mix(basin.freshness, freshness, ease))
    }

    @spillways[id].beyond = @basins[lower].tint
  }
}

// The more drops are falling from a lip, the wider its stream is.
fn Looks.follow_falls(edit self, world: World, ease: F32) {
  for fall in world.hill.falls {
    if fall.into is some(id) {
      @basins[id].freshness = mix(@basins[id].freshness, 1, ease * 0.2)
    }

    if fall.source is :lip(id) {
      @spillways[id].flow = min(@spillways[id].flow + 0.17 * ease, 1)
    }
  }
}

// The first few drops of a change show the most, so that one stroke of a tool stands out.
fn lift_for(change: Int) -> F32 {
  if change < 0 { F32(change) * 0.011 } else { 0.24 * (1 - exp(F32(-change) / 22)) }
}
