// The stone, and all of the water that has ever been released on it. No other module can move a
// drop into, out of or between its basins.
import random { Rng }
import ./counts { too_many }
import ./currents { amount }
import ./drops { Drops, Dye }
import ./history { History }
import ./laws { State, falling, landing }
import ./pools { Outlet, Pool }
import ./refill { top_up }
import ./snapshot { Snapshot }
import ./stone { Lip, Stone }

must only panic explicitly

// A drop is in the air for this many ticks.
pub const fall_ticks = 12

// At each tick, one in this many of the drops that stand above an outlet go over it.
const outflow_divisor = 6

pub type Source = spring | lip(Size)

// A drop in the air. If there's no basin for it to fall `into`, it's leaving the hill.
pub data Fall { dye: Dye, source: Source, into: Size?, lands_at: Int }

// Whether it's soon to land, and is on its way from a spring into a basin, or over one of these
// lips to either side of it.
pub fn Fall.fits(self, lips: [Lip], basin_count: Size, ticks: Size) -> Bool {
  ticks < @lands_at <= Int(ticks) + fall_ticks and match @source {
    :spring => @into is some(basin) and basin < basin_count
    :lip(lip) => lip < lips.size and (@into == lips[lip].upper or @into == lips[lip].lower)
  }
}

// `water` has what each basin holds, and `stains` all the drops that have spilled over each lip.
pub type Hill {
  pub readonly stone: Stone,
  pub readonly water: List<Drops>,
  pub readonly stains: List<Drops>,
  pub readonly falls: List<Fall> = [],
  pub readonly released: Drops = Drops {},
  pub readonly gone: Drops = Drops {},
  pub readonly ticks: Size = 0,
  rng: Rng,
  history: ProofOnly<History>,
}
  // Nothing has ever happened to it but what laws.stet allows. That binds any method that's added.
  claim identical(@history.now(), State {
    stone: @stone,
    water: @water,
    stains: @stains,
    falls: @falls,
    released: @released,
    gone: @gone,
    ticks: @ticks,
  })
  // Every drop of each color is in a pool, in a fall, or gone off the hill.
  claim every dye: Dye {
    @released.count(dye) == amount(@water, dye) + falling(@falls, dye) + @gone.count(dye)
  }
  claim @water.size == @stone.floors.size and @stains.size == @stone.lips.size
  // Each drop in the air is soon to land, and its lip and its basin are this hill's.
  claim every fall in @falls { fall.fits(@stone.lips, @water.size, @ticks) }
  // No method gets around the laws by starting the history again.
  claim every method { identical(@history.first(), old @history.first()) }

pub fn Hill.new(take stone: Stone) -> Hill {
  claim identical(result.stone, stone) and result.released.total() == 0
  claim every stain in result.stains { stain.total() == 0 }

  water = List.filled(stone.floors.size, Drops {})
  stains = List.filled(stone.lips.size, Drops {})
  spec dry = State { stone, water, stains, falls: [], released: Drops {}, gone: Drops {}, ticks: 0 }
  Hill { stone, water, stains, rng: random.new(1), history: proof_only(History.starting_at(dry)) }
}

pub fn Hill.snapshot(self) -> Snapshot {
  // No hill makes a save that would be refused.
  claim result.fits(@stone)

  Snapshot {
    heights: @stone.heights,
    water: @water,
    stains: @stains,
    falls: @falls,
    released: @released,
    gone: @gone,
    ticks: @ticks,
    rng: @rng,
  }
}

// Brings a saved hill back on the stone that it began with.
pub fn Hill.restore(take stone: Stone, take saved: Snapshot) -> Hill? {
  claim (result is not none) == saved.fits(stone)

  // Nothing is patched up.
  claim if result is some(hill) {
    identical(hill.snapshot(), saved)
      and hill.stone.floors == stone.floors
      and hill.stone.lips == stone.lips
  }

  if not saved.fits(stone) { return none }
  Snapshot { heights, water, stains, falls, released, gone, ticks, rng } = take saved
  var carved = stone
  carved.set_heights(heights)
  spec first = State { stone: carved, water, stains, falls, released, gone, ticks }
  history: ProofOnly<History> = proof_only(History.resuming_at(first))
  Hill { stone: carved, water, stains, falls, released, gone, ticks, rng, history }
}

// A hill that's saved comes back, with every drop, stain and lip as it was.
pub proof fn comes_back(hill: Hill, first_stone: Stone) {
  require first_stone.floors == hill.stone.floors and first_stone.lips == hill.stone.lips
  require first_stone.rims == hill.stone.rims
  claim Hill.restore(first_stone, hill.snapshot()) is some(back)
    and identical(back.state(), hill.state())
}

spec fn Hill.state(self) -> State {
  State {
    stone: @stone,
    water: @water,
    stains: @stains,
    falls: @falls,
    released: @released,
    gone: @gone,
    ticks: @ticks,
  }
}

// Whether nothing differs but the heights of lips.
pub spec fn Hill.is_only_carved_from(self, before: Hill) -> Bool {
  @stone.floors == before.stone.floors
    and @stone.lips == before.stone.lips
    and identical(@state(), State { ..before.state(), stone: @stone })
}

// Whether, apart from the heights of lips, drops have only gone from the sea into basins.
pub spec fn Hill.is_only_refilled_from(self, before: Hill) -> Bool {
  @released == before.released
    and @falls == before.falls
    and @stains == before.stains
    and @ticks == before.ticks
    and @water.size == before.water.size
    and every basin, drops in @water {
      every dye: Dye { drops.count(dye) >= before.water[basin].count(dye) }
    }
}

pub fn Hill.level(self, basin: Size) -> Int {
  require basin < @water.size

  pools.level(@stone, @water, basin)
}

pub fn Hill.is_drowned(self, lip: Size) -> Bool {
  require lip < @stone.lips.size

  pools.is_drowned(@stone, @water, lip)
}

pub fn Hill.pool_around(self, basin: Size) -> Pool {
  require basin < @water.size
  claim result.basins.has(basin) and result.is_whole(@stone, @water)

  Pool.around(@stone, @water, basin)
}

// The lip of each drop that spilled in the last tick.
pub fn Hill.just_crossed(self) -> List<Size> {
  claim every lip: Size {
    result.count(crossed => crossed == lip)
      == @falls.count(fall => fall.lands_at == @ticks + fall_ticks and fall.source == :lip(lip))
  }

  @falls.filter_map(fall => {
    if fall.lands_at == @ticks + fall_ticks and fall.source is :lip(lip) { some(lip) } else { none }
  })
}

// Tosses one drop into a basin, as a spring does.
pub fn Hill.release(edit self, basin: Size, dye: Dye) {
  require basin < @water.size
  claim laws.is_release(old @state(), @state(), basin, dye)

  @released.add(dye)
  @falls.push(Fall { dye, source: :spring, into: basin, lands_at: @ticks + fall_ticks })
  spec after = State { ..@history.now(), released: @released, falls: @falls }
  @history = proof_only(@history.then(:release(basin, dye), after))
}

// Notching a lip may join two pools, and raising one may part a lake. Neither touches the water.
pub fn Hill.carve(edit self, lip: Size, change: Int) {
  require lip < @stone.lips.size
  claim laws.is_carving(old @state(), @state(), lip, change)

  @stone.carve(lip, change)
  spec after = State { ..@history.now(), stone: @stone }
  @history = proof_only(@history.then(:carving(lip, change), after))
}

// If a pool has sunk since it held what it did `earlier`, this gives it drops back from the sea.
pub fn Hill.refill(edit self, pool: Pool, earlier: [Drops]) {
  proved require earlier.size == @water.size and pool.lies_in(@stone)
  claim laws.is_refill(old @state(), @state(), pool.basins, earlier)

  top_up(edit @water, edit @gone, pool, earlier, edit @rng)
  spec after = State { ..@history.now(), water: @water, gone: @gone }
  @history = proof_only(@history.then(:refill(pool.basins, earlier), after))
}

pub fn Hill.tick(edit self) {
  claim terminates
  claim never panics except [too_many]
  claim @released == old @released and identical(@stone, old @stone)
  claim @ticks == old @ticks + 1

  // Each stain gains just the drops that have now spilled over its own lip.
  claim are_stained_by(old @stains, @stains, @falls, @ticks)

  // The only drops that leave the hill are those that were already falling off it.
  claim every dye: Dye {
    @gone.count(dye) == old @gone.count(dye) + landing(old @falls, @ticks, none, dye)
  }

  // No basin leaks.
  claim currents.is_held_back(@stone, old @water, @water)

  // No pool is passed over.
  claim every basin, drops in old @water {
    if drops.total() > 0 { had_its_turn(basin) }
  }

  @land_drops()
  spec landed = self
  var is_settled = List.filled(@water.size, false)
  for basin in 0..is_settled.size {
    invariant @ticks == landed.ticks and @gone == landed.gone and @released == landed.released
    invariant identical(@stone, old @stone)
    invariant are_stained_by(old @stains, @stains, @falls, @ticks)
    invariant currents.is_held_back(@stone, old @water, @water)
    invariant every done in 0..basin {
      if old @water[done].total() > 0 { is_settled[done] }
    }

    invariant every other, is_done in is_settled {
      if is_done { had_its_turn(other) }
    }

    if is_settled[basin] or @water[basin].total() == 0 { continue }
    var pool = @pool_around(basin)
    if pool.is_lake() {
      @level_out(pool)
      pool = @pool_around(basin)
    }

    if pool.lowest_outlet(@stone) is some(outlet) { @overflow(pool, outlet) }
    pool.mark(edit is_settled)
  }
}

// Whether a basin's pool was given its turn to overflow, or else has no outlet at all.
spec fn had_its_turn(basin: Size) -> Bool {
  (any Hill.overflow(_, pool, _) returned _ { pool.basins.has(basin) })
    or any Pool.lowest_outlet(pool, _) returned none { pool.basins.has(basin) }
}

spec fn are_stained_by(before: [Drops], after: [Drops], falls: [Fall], tick: Int) -> Bool {
  after.size == before.size and every lip in 0..before.size {
    every dye: Dye {
      after[lip].count(dye) == before[lip].count(dye) + crossing(falls, tick, lip, dye)
    }
  }
}

// How many drops of a color spilled over a lip at this tick.
spec fn crossing(falls: [Fall], tick: Int, lip: Int, dye: Dye) -> Int {
  falls.count(
    fall => fall.lands_at == tick + fall_ticks
      and fall.dye == dye
      and fall.source is :lip(crossed)
      and crossed == lip
  )
}

// Moves the clock on, and lands the drops that are then due.
fn Hill.land_drops(edit self) {
  claim laws.is_landing(old @state(), @state())

  @ticks = Size.of(@ticks + 1) else too_many()
  var in_the_air = List<Fall>()
  for at, fall in @falls {
    invariant every dye: Dye {
      amount(@water, dye) + falling(in_the_air, dye) + @gone.count(dye)
        == amount(old @water, dye) + falling(@falls[..at], dye) + old @gone.count(dye)
    }

    invariant every dye: Dye {
      @gone.count(dye) == old @gone.count(dye) + landing(@falls[..at], @ticks, none, dye)
    }

    invariant every dye: Dye {
      every basin in 0..@water.size {
        @water[basin].count(dye)
          == old @water[basin].count(dye) + landing(@falls[..at], @ticks, basin, dye)
      }
    }

    if fall.lands_at > @ticks {
      in_the_air.push(fall)
    } else if fall.into is some(basin) {
      @water[basin].add(fall.dye)
    } else {
      @gone.add(fall.dye)
    }
  }

  @falls = in_the_air
  spec after = State { ..@history.now(), water: @water, falls: @falls, gone: @gone, ticks: @ticks }
  @history = proof_only(@history.then(:landing, after))
}

// Shares out a lake's water, which is all that merging does to it. The lake may part on the way.
fn Hill.level_out(edit self, lake: Pool) {
  proved require lake.is_whole(@stone, @water)
  claim laws.is_leveling(old @state(), @state(), lake)

  // An odd drop that could spill is drawn to the outlet, so a lake drains until it's exactly full.
  var favored: Size? = none
  if lake.lowest_outlet(@stone) is some(outlet) {
    brim = @stone.heights[outlet.lip]
    for basin in lake.basins {
      if @level(basin) > brim { favored = outlet.member }
    }
  }

  currents.level_out(@stone, edit @water, lake, favored, edit @rng)
  currents.stir(@stone, edit @water, lake, edit @rng)
  spec after = State { ..@history.now(), water: @water }
  @history = proof_only(@history.then(:leveling(lake), after))
}

// This is the only place where a drop leaves a pool.
fn Hill.overflow(edit self, pool: Pool, outlet: Outlet) {
  proved require pool.is_whole(@stone, @water)
  proved require pool.has_outlet(@stone, outlet) and pool.is_lowest_outlet(@stone, outlet.lip)
  claim laws.is_overflow(old @state(), @state(), pool, outlet)

  // The law implies this, but the proof of `tick` needs it as a step.
  claim every id in 0..@stains.size {
    every dye: Dye {
      @stains[id].count(dye) - old @stains[id].count(dye)
        == crossing(@falls, @ticks, id, dye) - crossing(old @falls, @ticks, id, dye)
    }
  }

  (basin, lip) = (pool.basins[outlet.member], outlet.lip)
  into = @stone.lips[lip].across(basin)
  head = @level(basin) - @stone.heights[lip]
  for spilled in 0..head.ceil_div(outflow_divisor) {
    invariant @falls.size == old @falls.size + spilled
    invariant @water[basin].total() == old @water[basin].total() - spilled
    invariant laws.gains(@water, old @water, basin, @falls[old @falls.size..])
    invariant laws.gains(old @stains, @stains, lip, @falls[old @falls.size..])
    invariant every fall in @falls[old @falls.size..] {
      fall.source == :lip(lip) and fall.into == into and fall.lands_at == @ticks + fall_ticks
    }

    dye = @water[basin].draw(edit @rng)
    @stains[lip].add(dye)
    @falls.push(Fall { dye, source: :lip(lip), into, lands_at: @ticks + fall_ticks })
  }

  spec after = State { ..@history.now(), water: @water, stains: @stains, falls: @falls }
  @history = proof_only(@history.then(:overflow(pool, outlet), after))
}
