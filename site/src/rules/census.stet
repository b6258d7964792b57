// The figures that the page shows. Each is counted afresh, and none is worked out from the others.
import ./counts { add_up }
import ./currents { amount }
import ./drops { Drops, Dye }
import ./hill { Hill }

must only panic explicitly

pub data Ledger { released: Int, in_pools: Int, in_falls: Int, gone: Int }

pub fn Ledger.new(hill: Hill) -> Ledger {
  claim result.released == result.in_pools + result.in_falls + result.gone
  claim result.in_pools == hill.water.sum(drops => drops.total())
  claim result.in_falls == hill.falls.size and result.gone == hill.gone.total()

  var in_pools = 0, in_falls = 0
  for dye in Dye.all {
    in_pools += pooled(hill, dye)
    in_falls += hill.falls.count(fall => fall.dye == dye)
  }

  Ledger { released: hill.released.total(), in_pools, in_falls, gone: hill.gone.total() }
}

fn pooled(hill: Hill, dye: Dye) -> Size {
  claim result == amount(hill.water, dye)

  var total: Size = 0
  for drops in hill.water { total += drops.count(dye) }

  total
}

// `largest_lake` is in basins.
pub data Survey { wet_basins: Int = 0, lakes: Int = 0, largest_lake: Int = 0 }

pub fn Survey.new(hill: Hill) -> Survey {
  var survey = Survey {}, is_counted = List.filled(hill.water.size, false)
  for basin, drops in hill.water {
    if is_counted[basin] or drops.total() == 0 { continue }
    pool = hill.pool_around(basin)
    pool.mark(edit is_counted)
    survey.wet_basins += pool.basins.size
    if pool.is_lake() {
      survey.lakes += 1
      survey.largest_lake = max(survey.largest_lake, pool.basins.size)
    }
  }

  survey
}

// One pool. `room` is how many more drops would bring it up to its `outlet`.
pub data Sounding { basins: List<Size>, water: Drops, outlet: Size?, room: Int }

pub fn Sounding.new(hill: Hill, basin: Size) -> Sounding {
  require basin < hill.water.size
  spec whole = hill.pool_around(basin)
  claim result.basins == whole.basins
  claim every dye: Dye {
    result.water.count(dye) == result.basins.sum(member => hill.water[member].count(dye))
  }

  claim every lip in 0..hill.stone.lips.size {
    (result.outlet is some(outlet) and outlet == lip) == whole.is_lowest_outlet(hill.stone, lip)
  }

  pool = hill.pool_around(basin)
  water = pool.drops_in(hill.water)
  outlet = pool.lowest_outlet(hill.stone)?.lip
  room = outlet.map(
    lip => add_up(pool.basins.map(member => hill.stone.heights[lip] - hill.level(member)))
  )
  Sounding { basins: pool.basins, water, outlet, room: max(room else 0, 0) }
}
