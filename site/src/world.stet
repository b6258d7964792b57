// A hill and its springs, with a place in the picture for each of their parts.
import random
import shading { Vec2 }
import ./crust { Crust }
import ./layout
import ./rules/counts { too_many }
import ./rules/drops { Dye }
import ./rules/hill { Hill }
import ./save_format { SavedWorld }
import ./springs { Spring, first_springs, nearest_in_reach }
import ./terraces { Terraces }
import ./undo { UndoLog }

must only panic explicitly

pub const ticks_per_second = 20

// Each spring has released this many drops before anyone looks, so that the hill isn't bare.
const head_start = 900

// `first_rises` are the lips' rises when it was first seen, and the picture shows how far each has
// moved since. `is_edited` is whether anyone has carved it or changed a spring. `is_restored` is
// whether it came from a save. The `undo_log` isn't saved.
pub type World {
  pub readonly seed: Int,
  pub readonly terraces: Terraces,
  pub readonly hill: Hill,
  pub readonly springs: List<Spring>,
  pub readonly first_rises: List<Int> = [],
  pub grows_crust: Bool = true,
  pub readonly is_edited: Bool = false,
  pub readonly is_restored: Bool = false,
  crust: Crust,
  undo_log: UndoLog = UndoLog(),
}
  // The picture has just the basins and lips that the water goes by.
  claim @terraces.shows(@hill.stone)
  claim every spring in @springs { spring.basin < @hill.water.size }
  claim @crust.drops_until_layer.size == @hill.stone.lips.size
  claim @undo_log.fits(@hill, @springs.size)

pub fn World.new(seed: Int) -> World {
  var rng = random.new(seed)
  (terraces, stone) = layout.lay_out(edit rng)
  (springs, crust) = (first_springs(terraces), Crust(terraces.lips.size))
  var world = World { seed, terraces, hill: Hill(stone), springs, crust }

  // The springs gush through their head start, and then the rush has time to die down.
  for _ in 0..head_start { world.tick(ticks_per_drop: 1) }
  for _ in 0..15 * ticks_per_second { world.tick() }
  world.first_rises = List.filled_by(world.hill.stone.lips.size, lip => world.hill.stone.rise(lip))
  world
}

pub fn World.to_saved(self) -> SavedWorld {
  SavedWorld {
    seed: @seed,
    hill: @hill.snapshot(),
    springs: @springs,
    first_rises: @first_rises,
    grows_crust: @grows_crust,
    is_edited: @is_edited,
    drops_until_layer: @crust.drops_until_layer,
  }
}

// Returns none if the save breaks any rule.
pub fn World.restore(saved: SavedWorld) -> World? {
  // Nothing is patched up, and no time passes.
  claim if result is some(world) { identical(world.to_saved(), saved) }
  claim if result is some(world) {
    world.springs.size == 8 and every later in 0..8 {
      every earlier in 0..later { world.springs[earlier].basin != world.springs[later].basin }
    }
  }

  SavedWorld { seed, springs, first_rises, grows_crust, is_edited, .. } = saved
  var rng = random.new(seed)
  (terraces, stone) = layout.lay_out(edit rng)
  if not saved.fits(terraces) { return none }
  World {
    seed,
    hill: try Hill.restore(stone, saved.hill),
    crust: try Crust.restore(terraces.lips.size, saved.drops_until_layer),
    terraces,
    springs,
    first_rises,
    grows_crust,
    is_edited,
    is_restored: true,
  }
}

pub fn World.tick(edit self, ticks_per_drop: Int = 5) {
  require ticks_per_drop > 0
  claim terminates
  claim never panics except [too_many]

  // Each drop comes from a spring, in that spring's basin and color.
  claim before Hill.release(_, basin, dye) { (old @springs).has(Spring { basin, dye }) }
  claim @hill.ticks == old @hill.ticks + 1
  claim @springs == old @springs and @grows_crust == old @grows_crust
  claim @is_edited == old @is_edited and identical(@undo_log, old @undo_log)
  claim @grows_crust or identical(@hill.stone, old @hill.stone)
  claim crust.is_weathered(old @hill.stone, @hill.stone, @hill.just_crossed())

  for turn, spring in @springs {
    if (@hill.ticks + turn) % ticks_per_drop == 0 { @hill.release(spring.basin, spring.dye) }
  }

  @hill.tick()
  if @grows_crust { @crust.grow(edit @hill) }
}

pub fn World.carve(edit self, lip: Size, change: Int) {
  require lip < @terraces.lips.size
  claim @hill.is_only_carved_from(old @hill) and @springs == old @springs
  claim @hill.stone.rise(lip) == (old @hill.stone.rise(lip) + change).clamp(1, 96)
  claim every other, height in old @hill.stone.heights {
    other == lip or @hill.stone.heights[other] == height
  }

  // The press is answerable for the lip just if this stroke moves it, or an earlier one did.
  claim @undo_log.has_noted(
    old @undo_log,
    lip,
    @hill.stone.heights[lip] != old @hill.stone.heights[lip],
  )

  rise = @hill.stone.rise(lip)
  @hill.carve(lip, change)
  @is_edited = true
  if @hill.stone.rise(lip) != rise { @undo_log.note_move(lip) }
}

pub fn World.mouth(self, spring: Size) -> Vec2 {
  require spring < @springs.size

  @springs[spring].mouth(@terraces)
}

pub fn World.spring_at(self, point: Vec2) -> Size? { nearest_in_reach(@springs, point, @terraces) }

// Moves a spring to the basin that's nearest to a point, unless that one has a spring already.
pub fn World.move_spring(edit self, spring: Size, point: Vec2) {
  require spring < @springs.size
  claim @differs_only_in(spring, old self) and @springs[spring].dye == old @springs[spring].dye
  claim @springs == old @springs
    or every other in old @springs { other.basin != @springs[spring].basin }

  basin = @terraces.nearest_basin(point)
  if @springs.any(other => other.basin == basin) { return }
  @springs[spring].basin = basin
  @is_edited = true
}

pub fn World.change_dye(edit self, spring: Size) {
  require spring < @springs.size
  claim @differs_only_in(spring, old self) and @springs[spring].basin == old @springs[spring].basin
  claim @springs[spring].dye != old @springs[spring].dye

  @springs[spring].dye = Dye.all[(Int(@springs[spring].dye) + 1) % Dye.all.size]
  @is_edited = true
}

spec fn World.differs_only_in(self, spring: Size, before: World) -> Bool {
  identical(@hill, before.hill)
    and identical(@undo_log, before.undo_log)
    and @springs.size == before.springs.size
    and every other in 0..@springs.size {
      other == spring or @springs[other] == before.springs[other]
    }
}

// ## Undo

// All that's carved or done to a spring from now until the next call is one press.
pub fn World.begin_press(edit self) {
  claim identical(self, World { ..old self, undo_log: @undo_log })
  claim @undo_log.begins_at(@hill, @springs)

  // Until it changes something, there's just the same press to take back.
  claim identical(@undo_log.step(@springs), (old @undo_log).step(@springs))

  @undo_log.begin_press(@hill, @springs)
}

pub fn World.can_undo(self) -> Bool { @undo_log.step(@springs) is not none }

pub fn World.undo(edit self) {
  claim never panics except [too_many]
  claim not @can_undo()
  claim match (old @undo_log).step(old @springs) {
    none => identical(self, old self)
    some(last) => @springs == last.springs
      and last.has_lips_back(old @hill.stone, @hill.stone)
      and last.spares_other_pools(old @hill.water, @hill.water)
  }

  // No drop is made, or taken from a pool or from the air, and nothing else is rewound.
  claim @hill.is_only_refilled_from(old @hill)
  claim identical(@crust, old @crust) and @grows_crust == old @grows_crust

  undone = (copy @undo_log.step(@springs)) else return
  @undo_log = UndoLog()
  @springs = undone.springs
  undone.restore_lips(edit @hill)
  undone.refill_pools(edit @hill)
}
