// What Undo keeps of each press, which press it would take back, and how it does that.
import ./rules/drops { Drops }
import ./rules/hill { Hill }
import ./rules/pools { Pool }
import ./rules/stone { Stone }
import ./springs { Spring }

must only panic explicitly

// Undo has one step, but a press that changes nothing mustn't use that up. So beside the `newest`
// press's checkpoint there's a `fallback`, which is the step that there was as that press began.
// `step` chooses between them.
pub type UndoLog { newest: Checkpoint? = none, fallback: Checkpoint? = none }

pub fn UndoLog.new() -> UndoLog { UndoLog {} }

// The checkpoint of the last press that changed a rim or a spring. A spring that has been put back
// where it was found is no change, so this needs the springs as they are now.
pub fn UndoLog.step(self, springs: [Spring]) -> read Checkpoint? {
  claim identical(
    result,
    if @newest is some(kept)
        and (kept.moved.size > 0
          or kept.springs.size != springs.size
          or any i, spring in springs { kept.springs[i] != spring }) {
      @newest
    } else {
      @fallback
    },
  )

  if @newest is some(kept) and (not kept.moved.is_empty() or kept.springs != springs) {
    @newest
  } else {
    @fallback
  }
}

pub fn UndoLog.begin_press(edit self, hill: Hill, springs: [Spring]) {
  @fallback = @step(springs)
  @newest = Checkpoint { stone: hill.stone, water: hill.water, springs }
}

// Makes the newest press answerable for a lip that a stroke has moved.
pub fn UndoLog.note_move(edit self, lip: Size) {
  if edit @newest is some(kept) and not kept.moved.has(lip) { kept.moved.push(lip) }
}

// The stone, the water and the springs as a press went down, and the lips that it has `moved`.
pub data Checkpoint {
  stone: Stone,
  water: List<Drops>,
  springs: List<Spring>,
  moved: List<Size> = [],
}

// Puts back each lip that it moved, and leaves the rest as they've grown.
pub fn Checkpoint.restore_lips(self, edit hill: Hill) {
  proved require @fits(hill)
  claim hill.is_only_carved_from(old hill)
  claim @has_lips_back(old hill.stone, hill.stone)

  for lip in @moved { hill.carve(lip, @stone.rise(lip) - hill.stone.rise(lip)) }
}

// Refills each pool that lay beside one of those lips, if it has sunk.
pub fn Checkpoint.refill_pools(self, edit hill: Hill) {
  proved require @fits(hill)
  claim hill.is_only_refilled_from(old hill) and identical(hill.stone, old hill.stone)
  claim @spares_other_pools(old hill.water, hill.water)

  var is_done = List.filled(@water.size, false)
  for basin, rim in @stone.rims {
    if is_done[basin] or not rim.any(lip => @moved.has(lip)) { continue }
    pool = Pool.around(@stone, @water, basin)
    hill.refill(pool, @water)
    pool.mark(edit is_done)
  }
}

// ## What's claimed of Undo

pub spec fn UndoLog.fits(self, hill: Hill, spring_count: Size) -> Bool {
  (if @newest is some(kept) { kept.fits(hill) and kept.springs.size == spring_count })
    and (if @fallback is some(kept) { kept.fits(hill) and kept.springs.size == spring_count })
}

// Whether the newest press began on just this hill, and has moved no lip yet.
pub spec fn UndoLog.begins_at(self, hill: Hill, springs: [Spring]) -> Bool {
  identical(@newest, some(Checkpoint { stone: hill.stone, water: hill.water, springs }))
}

// Whether all that differs is that the newest press has gained this lip, if it `has_moved`.
pub spec fn UndoLog.has_noted(self, before: UndoLog, lip: Size, has_moved: Bool) -> Bool {
  identical(@fallback, before.fallback)
    and (@newest is none) == (before.newest is none)
    and if before.newest is some(was) and @newest is some(now) {
      identical(now, Checkpoint { ..was, moved: now.moved }) and every other: Size {
        now.moved.has(other) == (was.moved.has(other) or (other == lip and has_moved))
      }
    }
}

// Whether it was made on this hill.
pub spec fn Checkpoint.fits(self, hill: Hill) -> Bool {
  @stone.floors == hill.stone.floors
    and @stone.lips == hill.stone.lips
    and @water.size == hill.water.size
    and every lip in @moved { lip < @stone.lips.size }
    and every spring in @springs { spring.basin < @water.size }
}

pub spec fn Checkpoint.has_lips_back(self, before: Stone, after: Stone) -> Bool {
  after.heights.size == before.heights.size and every lip, height in after.heights {
    height == (if @moved.has(lip) { @stone.heights[lip] } else { before.heights[lip] })
  }
}

// Whether each basin that has changed was in a pool beside a moved lip, and is no higher than then.
pub spec fn Checkpoint.spares_other_pools(self, before: [Drops], after: [Drops]) -> Bool {
  after.size == before.size and every basin, drops in after {
    drops == before[basin] or (drops.total() <= @water[basin].total() and @lay_beside_a_lip(basin))
  }
}

spec fn Checkpoint.lay_beside_a_lip(self, basin: Size) -> Bool {
  any edge, rim in @stone.rims {
    rim.any(lip => @moved.has(lip)) and Pool.around(@stone, @water, edge).basins.has(basin)
  }
}
