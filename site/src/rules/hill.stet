// The stone, and all of the water that has ever been released on it. No other module can move a
// drop into, out of or between its basins.
import random { Rng }
import ./currents { amount }
import ./drops { Drops, Dye }
import ./pools { Outlet, Pool }
import ./stone { Stone }

// A drop is in the air for this many ticks.
pub const fall_ticks = 12

// At each tick, one in this many of the drops that stand above an outlet go over it.
const outflow_divisor = 6

pub type Source = spring | lip(Size)

// A drop in the air. If there's no basin for it to fall `into`, it's leaving the hill.
pub data Fall { dye: Dye, source: Source, into: Size?, lands_at: Int }

spec fn falling(falls: [Fall], dye: Dye) -> Int { falls.count(fall => fall.dye == dye) }

// `water` has what each basin holds, and `stains` all the drops that have spilled over each lip.
pub type Hill {
  pub readonly stone: Stone,
  pub readonly water: List<Drops>,
  pub readonly stains: List<Drops>,
  pub readonly falls: List<Fall> = [],
  pub readonly released: Drops = Drops {},
  pub readonly gone: Drops = Drops {},
  pub readonly ticks: Int = 0,
  rng: Rng,
}
  // Every drop of each color is in a pool, in a fall, or gone off the hill.
  claim every dye: Dye {
    @released.count(dye) == amount(@water, dye) + falling(@falls, dye) + @gone.count(dye)
  }
  claim @water.size == @stone.floors.size and @stains.size == @stone.lips.size

pub fn Hill.new(take stone: Stone) -> Hill {
  water = List.filled(stone.floors.size, Drops {})
  stains = List.filled(stone.lips.size, Drops {})
  Hill { stone, water, stains, rng: random.new(1) }
}

pub fn Hill.level(self, basin: Size) -> Int { pools.level(@stone, @water, basin) }

pub fn Hill.is_drowned(self, lip: Size) -> Bool { pools.is_drowned(@stone, @water, lip) }

pub fn Hill.pool_around(self, basin: Size) -> Pool { Pool.around(@stone, @water, basin) }

// The lip of each drop that spilled in the last tick.
pub fn Hill.just_crossed(self) -> List<Size> {
  @falls.filter_map(fall => {
    if fall.lands_at == @ticks + fall_ticks and fall.source is :lip(lip) { some(lip) } else { none }
  })
}

// Tosses one drop into a basin, as a spring does.
pub fn Hill.release(edit self, basin: Size, dye: Dye) {
  require basin < @water.size
  claim @released.count(dye) == old @released.count(dye) + 1
  claim @released.total() == old @released.total() + 1

  @released.add(dye)
  @falls.push(Fall { dye, source: :spring, into: basin, lands_at: @ticks + fall_ticks })
}

// Notching a lip may join two pools, and raising one may part a lake. Neither touches the water.
pub fn Hill.carve(edit self, lip: Size, change: Int) {
  claim identical(self, Hill { ..old self, stone: @stone })

  @stone.carve(lip, change)
}

pub fn Hill.tick(edit self) {
  claim @released == old @released and identical(@stone, old @stone)
  claim keeps_stains(old @stains, @stains)

  @ticks += 1
  @land_drops()
  var is_settled = List.filled(@water.size, false)
  for basin in 0..is_settled.size {
    if is_settled[basin] or @water[basin].total() == 0 { continue }
    var pool = @pool_around(basin)
    if pool.is_lake() {
      @level_out(pool)
      pool = @pool_around(basin)
    }

    if pool.lowest_outlet(@stone) is some(outlet) { @overflow(pool, outlet) }
    for member in pool.basins { is_settled[member] = true }
  }
}

spec fn keeps_stains(before: [Drops], after: [Drops]) -> Bool {
  after.size == before.size and every lip in 0..before.size {
    every dye: Dye { after[lip].count(dye) >= before[lip].count(dye) }
  }
}

fn Hill.land_drops(edit self) {
  claim @falls == (old @falls).filter(fall => fall.lands_at > @ticks)

  var in_the_air = List<Fall>()
  for at, fall in @falls {
    invariant every dye: Dye {
      amount(@water, dye) + falling(in_the_air, dye) + @gone.count(dye)
        == amount(old @water, dye) + falling(@falls[..at], dye) + old @gone.count(dye)
    }

    if fall.lands_at > @ticks {
      in_the_air.push(fall)
    } else if fall.into is some(basin) {
      @water[basin].add(fall.dye)
    } else {
      @gone.add(fall.dye)
    }
  }

  @falls = in_the_air
}

// Shares out a lake's water, which is all that merging does to it. The lake may part on the way.
fn Hill.level_out(edit self, lake: Pool) {
  proved require lake.is_whole(@stone, @water)
  claim currents.is_rearranged(old @water, @water, lake.basins)
  claim identical(self, Hill { ..old self, water: @water, rng: @rng })

  // An odd drop that could spill is drawn to the outlet, so a lake drains until it's exactly full.
  var favored: Size? = none
  if lake.lowest_outlet(@stone) is some(outlet) {
    brim = @stone.heights[outlet.lip]
    if lake.basins.any(basin => @level(basin) > brim) { favored = outlet.member }
  }

  currents.level_out(@stone, edit @water, lake, favored, edit @rng)
  currents.stir(@stone, edit @water, lake, edit @rng)
}

// This is the only place where a drop leaves a pool.
fn Hill.overflow(edit self, pool: Pool, outlet: Outlet) {
  proved require pool.is_whole(@stone, @water)
  proved require pool.has_outlet(@stone, outlet) and pool.is_lowest_outlet(@stone, outlet.lip)
  spec edge = pool.basins[outlet.member]
  spec brim = (old @stone).heights[outlet.lip]

  // It spills if and only if its water stands above the lip, and only what stands above it.
  claim (@falls.size > old @falls.size) == (old @level(edge) > brim)
  claim @level(edge) >= min(old @level(edge), brim)

  // Each drop that spills is counted in the lip's stain.
  claim every dye: Dye {
    @stains[outlet.lip].count(dye) - old @stains[outlet.lip].count(dye)
      == falling(@falls, dye) - falling(old @falls, dye)
  }

  claim keeps_stains(old @stains, @stains)

  // The drops come from the basin at that lip, and head for its far side, which is never uphill.
  claim every other in 0..@water.size { other == edge or @water[other] == old @water[other] }
  claim every i in old @falls.size..@falls.size {
    @falls[i].source == :lip(outlet.lip)
      and @falls[i].into == @stone.lips[outlet.lip].across(edge)
      and if @falls[i].into is some(below) { @level(below) < brim }
  }

  (basin, lip) = (pool.basins[outlet.member], outlet.lip)
  into = @stone.lips[lip].across(basin)
  head = @level(basin) - @stone.heights[lip]
  for _ in 0..head.ceil_div(outflow_divisor) {
    dye = @water[basin].draw(edit @rng)
    @stains[lip].add(dye)
    @falls.push(Fall { dye, source: :lip(lip), into, lands_at: @ticks + fall_ticks })
  }
}
