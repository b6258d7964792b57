// The six things that can happen on a hill, and exactly what each may change. Nothing here runs.
import ./currents
import ./drops { Drops, Dye }
import ./hill { Fall, fall_ticks }
import ./pools { Outlet, Pool, level }
import ./stone { Stone }

// All that can be seen of a hill at one moment.
pub data State {
  stone: Stone,
  water: List<Drops>,
  stains: List<Drops>,
  falls: List<Fall>,
  released: Drops,
  gone: Drops,
  ticks: Size,
} where water.size == stone.floors.size and stains.size == stone.lips.size

// A hill begins like this.
pub spec fn is_dry(state: State) -> Bool {
  state.falls.is_empty()
    and every drops in state.water { drops.total() == 0 }
    and every stain in state.stains { stain.total() == 0 }
}

pub type Event =
  | release(basin: Size, dye: Dye)
  | carving(lip: Size, change: Int)
  | landing
  | leveling(lake: Pool)
  | overflow(pool: Pool, outlet: Outlet)
  | refill(basins: List<Size>, earlier: List<Drops>)

pub spec fn is_lawful(before: State, event: Event, after: State) -> Bool {
  match event {
    :release(basin, dye) => is_release(before, after, basin, dye)
    :carving(lip, change) => is_carving(before, after, lip, change)
    :landing => is_landing(before, after)
    :leveling(lake) => is_leveling(before, after, lake)
    :overflow(pool, outlet) => is_overflow(before, after, pool, outlet)
    :refill(basins, earlier) => is_refill(before, after, basins, earlier)
  }
}

pub spec fn falling(falls: [Fall], dye: Dye) -> Int { falls.count(fall => fall.dye == dye) }

// A spring puts one new drop in the air.
pub spec fn is_release(before: State, after: State, basin: Size, dye: Dye) -> Bool {
  identical(after, State { ..before, released: after.released, falls: after.falls })
    and after.falls.size == before.falls.size + 1
    and after.falls[..before.falls.size] == before.falls
    and after.falls.last() is some(fall)
    and fall.dye == dye
    and fall.source == :spring
    and fall.into == basin
    and fall.lands_at == before.ticks + fall_ticks
}

// One lip moves by `change`, or as far as its limits allow.
pub spec fn is_carving(before: State, after: State, lip: Size, change: Int) -> Bool {
  lip < before.stone.lips.size
    and after.stone.floors == before.stone.floors
    and after.stone.lips == before.stone.lips
    and identical(after, State { ..before, stone: after.stone })
    and after.stone.rise(lip) == (before.stone.rise(lip) + change).clamp(1, 96)
    and every other, height in before.stone.heights {
      other == lip or after.stone.heights[other] == height
    }
}

// A tick passes, and each drop whose time has come lands where it was headed.
pub spec fn is_landing(before: State, after: State) -> Bool {
  identical(after.stone, before.stone)
    and after.stains == before.stains
    and after.released == before.released
    and after.ticks == before.ticks + 1
    and after.falls == before.falls.filter(fall => fall.lands_at > after.ticks)
    and every dye: Dye {
      after.gone.count(dye)
          == before.gone.count(dye) + landing(before.falls, after.ticks, none, dye)
        and every basin in 0..before.water.size {
          after.water[basin].count(dye)
            == before.water[basin].count(dye) + landing(before.falls, after.ticks, basin, dye)
        }
    }
}

// How many drops of a color are due by this tick in a basin, or with none, off the hill.
pub spec fn landing(falls: [Fall], tick: Int, into: Size?, dye: Dye) -> Int {
  falls.count(fall => fall.lands_at <= tick and fall.into == into and fall.dye == dye)
}

// Drops move among the basins of one whole lake. None sinks below its lips, or rises above the
// highest of them, which could make a lake spill before it was full.
pub spec fn is_leveling(before: State, after: State, lake: Pool) -> Bool {
  lake.is_whole(before.stone, before.water)
    and currents.is_rearranged(before.water, after.water, lake.basins)
    and currents.is_held_back(before.stone, before.water, after.water)
    and currents.is_not_heaped(before.stone, before.water, after.water, lake.basins)
    and identical(after, State { ..before, water: after.water })
}

// A whole pool spills at its lowest outlet. It does so if and only if the water there stands above
// the lip, loses only what stands above it, and never spills uphill.
pub spec fn is_overflow(before: State, after: State, pool: Pool, outlet: Outlet) -> Bool {
  stone = before.stone
  if not (pool.is_whole(stone, before.water) and pool.has_outlet(stone, outlet)) { return false }
  (edge, brim) = (pool.basins[outlet.member], stone.heights[outlet.lip])
  pool.is_lowest_outlet(stone, outlet.lip)
    and is_spill(before, after, edge, outlet.lip)
    and (after.falls.size > before.falls.size) == (level(stone, before.water, edge) > brim)
    and level(stone, after.water, edge) >= min(level(stone, before.water, edge), brim)
    and if after.falls.size > before.falls.size
        and stone.lips[outlet.lip].across(edge) is some(below) {
          level(stone, before.water, below) < brim
        }
}

// Drops come back from the sea into these basins, and raise none above its `earlier` level. None is
// made, and none leaves a basin or the air.
pub spec fn is_refill(before: State, after: State, basins: [Size], earlier: [Drops]) -> Bool {
  is_topped_up(before.water, after.water, basins, earlier)
    and identical(after, State { ..before, water: after.water, gone: after.gone })
    and every dye: Dye {
      currents.amount(after.water, dye) + after.gone.count(dye)
        == currents.amount(before.water, dye) + before.gone.count(dye)
    }
}

pub spec fn is_topped_up(
  before: [Drops],
  after: [Drops],
  basins: [Size],
  earlier: [Drops],
) -> Bool {
  after.size == before.size and earlier.size == before.size and every basin, drops in after {
    (every dye: Dye { drops.count(dye) >= before[basin].count(dye) })
      and (drops == before[basin]
        or (basins.has(basin) and drops.total() <= earlier[basin].total()))
  }
}

// Drops leave one basin over one lip. They stain it, and fall toward its far side.
spec fn is_spill(before: State, after: State, edge: Size, lip: Size) -> Bool {
  require edge < before.water.size and lip < before.stains.size

  if after.falls.size < before.falls.size { return false }
  spilled = after.falls[before.falls.size..]
  after.falls[..before.falls.size] == before.falls
    and gains(after.water, before.water, edge, spilled)
    and gains(before.stains, after.stains, lip, spilled)
    and identical(after, State {
      ..before,
      water: after.water,
      stains: after.stains,
      falls: after.falls,
    })
    and every fall in spilled {
      fall.source == :lip(lip)
        and fall.into == before.stone.lips[lip].across(edge)
        and fall.lands_at == before.ticks + fall_ticks
    }
}

// Whether `more` is `less` with these drops added at one place.
pub spec fn gains(less: [Drops], more: [Drops], place: Size, falls: [Fall]) -> Bool {
  more.size == less.size
    and place < less.size
    and every other in 0..less.size { other == place or more[other] == less[other] }
    and every dye: Dye {
      more[place].count(dye) == less[place].count(dye) + falling(falls, dye)
    }
}
