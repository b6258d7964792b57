// What's kept of a press so that it can be taken back.
import ./rules/drops { Drops }
import ./rules/hill { Hill }
import ./rules/pools { Pool }
import ./rules/stone { Stone }
import ./springs { Spring }

must only panic explicitly

// The stone, the water and the springs as the press went down, and the lips that it has `moved`.
pub data Press { stone: Stone, water: List<Drops>, springs: List<Spring>, moved: List<Size> = [] }

// Whether it was made on this hill.
pub spec fn Press.fits(self, hill: Hill) -> Bool {
  @stone.floors == hill.stone.floors
    and @stone.lips == hill.stone.lips
    and @water.size == hill.water.size
    and every lip in @moved { lip < @stone.lips.size }
    and every spring in @springs { spring.basin < @water.size }
}

// Puts back each lip that it moved, and leaves the rest as they've grown.
pub fn Press.restore_lips(self, edit hill: Hill) {
  proved require @fits(hill)
  claim hill.is_only_carved_from(old hill)
  claim @has_lips_back(old hill.stone, hill.stone)

  for lip in @moved { hill.carve(lip, @stone.rise(lip) - hill.stone.rise(lip)) }
}

// Refills each pool that lay beside one of those lips, if it has sunk.
pub fn Press.refill_pools(self, edit hill: Hill) {
  proved require @fits(hill)
  claim hill.is_only_refilled_from(old hill) and identical(hill.stone, old hill.stone)
  claim @spares_other_pools(old hill.water, hill.water)

  var is_done = List.filled(@water.size, false)
  for basin, rim in @stone.rims {
    if is_done[basin] or not rim.any(lip => @moved.has(lip)) { continue }
    pool = Pool.around(@stone, @water, basin)
    hill.refill(pool, @water)
    pool.mark(edit is_done)
  }
}

pub spec fn Press.has_lips_back(self, before: Stone, after: Stone) -> Bool {
  after.heights.size == before.heights.size and every lip, height in after.heights {
    height == (if @moved.has(lip) { @stone.heights[lip] } else { before.heights[lip] })
  }
}

// Whether each basin that has changed was in a pool beside a moved lip, and is no higher than then.
pub spec fn Press.spares_other_pools(self, before: [Drops], after: [Drops]) -> Bool {
  after.size == before.size and every basin, drops in after {
    drops == before[basin] or (drops.total() <= @water[basin].total() and @lay_beside_a_lip(basin))
  }
}

spec fn Press.lay_beside_a_lip(self, basin: Size) -> Bool {
  any edge, rim in @stone.rims {
    rim.any(lip => @moved.has(lip)) and Pool.around(@stone, @water, edge).basins.has(basin)
  }
}
