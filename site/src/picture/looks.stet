// How each basin and lip looks now. The world moves in whole drops, and these glide after it.
import shading { exp, mix }
import ../terraces { usual_rise }
import ../world { World }
import ./basins { Basin }
import ./rims { Spillway }
import ./tints

// `ringed` is the outlet of the pool under the pointer.
pub type Looks {
  pub readonly basins: List<Basin>,
  pub readonly spillways: List<Spillway>,
  pub ringed: Size? = none,
  aimed: Size? = none,
}

pub fn Looks.new(world: World) -> Looks {
  lips = world.terraces.lips
  var looks = Looks {
    basins: List.filled_by(world.terraces.bowls.size, basin => Basin {
      bowl: world.terraces.bowls[basin],
      first_lip: u16(lips.partition_point(lip => lip.upper < basin)),
      end_lip: u16(lips.partition_point(lip => lip.upper <= basin)),
    }),
    spillways: world.terraces.spans.map(span => Spillway { span }),
  }

  looks.follow(world, 60)
  looks
}

pub fn Looks.follow(edit self, world: World, seconds: F32) {
  ease = 1 - exp(-7 * seconds)
  @follow_basins(world, ease)
  @follow_lips(world, ease)
  @follow_falls(world, ease)
}

// Picks out the lip that a tool would strike.
pub fn Looks.aim_at(edit self, lip: Size?) {
  if @aimed is some(id) { @spillways[id].aim = 0 }
  if lip is some(id) { @spillways[id].aim = 1 }
  @aimed = lip
}

fn Looks.follow_basins(edit self, world: World, ease: F32) {
  for id, edit basin in @basins {
    water = world.hill.water[id]
    if water.total() > 0 {
      // Deep water is darker.
      tint = tints.of_drops(water) * (1.05 - 0.55 * min(basin.depth / 70, 1))
      basin.tint = basin.tint.mix(tint, if basin.depth < 0.5 { 1 } else { ease * 0.4 })
    }

    basin.depth = mix(basin.depth, F32(water.total()), ease)
  }
}

fn Looks.follow_lips(edit self, world: World, ease: F32) {
  for id, edit spillway in @spillways {
    spillway.lift = mix(spillway.lift, lift_for(world.hill.stone.rise(id)), ease)
    spillway.drowned = mix(spillway.drowned, if world.hill.is_drowned(id) { 1 } else { 0 }, ease)
    spillway.flow *= 1 - ease
    if world.terraces.lips[id].lower is some(lower) { spillway.beyond = @basins[lower].tint }
    crossed = F32(world.hill.stains[id].total())
    if crossed > 0 {
      spillway.stain =
        tints.of_drops(world.hill.stains[id]).with_alpha((crossed + 8) / (crossed + 40))
    }
  }
}

// The more drops are falling from a lip, the wider its stream is.
fn Looks.follow_falls(edit self, world: World, ease: F32) {
  for fall in world.hill.falls {
    :lip(id) = fall.source else continue
    edit spillway = @spillways[id]
    spillway.stream =
      spillway.stream.mix(tints.of_dye(fall.dye), if spillway.flow < 0.02 { 1 } else { ease * 0.1 })
    spillway.flow = min(spillway.flow + 0.17 * ease, 1)
  }
}

// Lips of about the usual height look alike, so that one stroke of a tool stands out.
fn lift_for(rise: Int) -> F32 {
  if rise > usual_rise + 5 { return 0.2 - 0.17 * exp(F32(usual_rise + 5 - rise) / 22) }
  if rise < usual_rise - 6 { F32(rise - usual_rise) * 0.011 } else { 0 }
}
