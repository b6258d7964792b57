// These take presses back while the water runs, with no page, and compare Undo with a slow model.
// Their window shows ten pixels to a unit.
import json
import random { Rng }
import shading { Vec2 }
import ./controls { Controls, in_a_window }
import ./hand { Tool }
import ./helpers/hills { Place, somewhere }
import ./helpers/landmarks { lake_outlet }
import ./rules/census { Sounding }
import ./rules/drops { Dye }
import ./rules/hill { Hill }
import ./rules/model { pool_names }
import ./world { World, ticks_per_second }

fn over(point: Vec2) -> PointerEvent {
  PointerEvent { x: F64(point.x) * 10.0, y: F64(point.y) * 10.0 }
}

fn run_for(edit scene: World, seconds: Int) {
  for _ in 0..seconds * ticks_per_second { scene.tick() }
}

fn notch(edit scene: World, lip: Size) {
  scene.begin_press()
  scene.carve(lip, -12)
}

test "a lake that a notch has let down is back at once, and all other water stays" {
  var scene = World(1)
  (first, edge) = (copy scene.hill, scene.terraces.lips[lake_outlet].upper)
  lake = Sounding(first, edge)
  notch(edit scene, lake_outlet)
  run_for(edit scene, 10)
  sunk = copy scene.hill
  expect lake.water.total() == 378 and lake.basins.sum(basin => sunk.water[basin].total()) == 322

  scene.undo()
  expect Sounding(scene.hill, edge) == lake
  for basin, drops in scene.hill.water {
    expect if lake.basins.has(basin) {
      drops.total() == first.water[basin].total()
    } else {
      drops == sunk.water[basin]
    }
  }

  expect scene.hill.released == sunk.released and scene.hill.gone.total() == sunk.gone.total() - 56
}

test "a rim goes back though it has grown since, or grew before the press had reached it" {
  // A notch can't drown a lip that leads to the sea, and this one's next drop adds a layer.
  (first, grows_first) = (World(1), each(false, true))
  lip = first.hill.just_crossed().first_where(id => first.terraces.lips[id].lower is none)
    else panic("no stream has reached the sea")
  var saved = first.to_saved()
  saved.drops_until_layer[lip] = 1
  var scene = World.restore(saved) else panic("the save is sound")

  scene.begin_press()
  if not grows_first { scene.carve(lip, -12) }
  rise = scene.hill.stone.rise(lip)
  run_for(edit scene, 10)
  expect scene.hill.stone.rise(lip) == rise + 2
  if grows_first { scene.carve(lip, -12) }
  var expected = copy scene.hill.stone.heights
  expected[lip] = first.hill.stone.heights[lip]
  scene.undo()
  expect scene.hill.stone.heights == expected and expected != first.hill.stone.heights
}

test "a spring that's put back where it was found leaves the press before to be taken back" {
  var scene = World(1), controls = in_a_window(scene)
  (first, home) = (copy scene, scene.mouth(0))
  notch(edit scene, lake_outlet)
  controls.press(over(home), edit scene)
  for basin in [500, first.springs[0].basin] {
    controls.move(over(scene.terraces.bowls[basin].heart()), :main, edit scene)
    expect scene.springs[0].basin == basin
  }

  controls.lift(over(home), edit scene)
  controls.undo(edit scene)
  expect scene.hill.stone == first.hill.stone and scene.springs == first.springs
}

// A slow model of Undo has the whole world from before a press, and each lip that a stroke moved.
data Memory { before: World, moved: Set<Int> = Set() }

const places: List<Place> = [:spring, :in_picture, :running_spillway, :running_spillway]

// A tap, a hold or a drag, which a key, a second finger or the browser may cut short.
fn make_press(edit scene: World, edit controls: Controls, edit rng: Rng) -> Memory {
  controls.choose(Tool.all[rng.below(3)], scene)
  var memory = Memory { before: scene }, mouse = over(somewhere(scene, places, edit rng))
  controls.press(mouse, edit scene)
  for left in reverse 0..=rng.below(4) {
    expect_no_undo(controls, scene)
    run_for(edit scene, rng.below(2))
    heights = copy scene.hill.stone.heights
    match (left, rng.below(8)) {
      (0, 0) => controls.cancel(mouse)
      (0, _) => controls.lift(mouse, edit scene)
      (_, 0) => controls.choose(Tool.all[rng.below(3)], scene)
      (_, 1) => {
        controls.press(PointerEvent { ..mouse, id: 7 }, edit scene)
        controls.lift(PointerEvent { ..mouse, id: 7 }, edit scene)
      }
      (_, 2..=4) => controls.pass_time(0.5, edit scene)
      else => {
        mouse = over(somewhere(scene, places, edit rng))
        controls.move(mouse, :main, edit scene)
      }
    }

    for lip, height in heights {
      if scene.hill.stone.heights[lip] != height { memory.moved.add(lip) }
    }
  }

  memory
}

fn expect_no_undo(controls: Controls, scene: World) {
  var tried = copy scene
  controls.undo(edit tried)
  expect not controls.can_undo(scene)
  expect json.encode(tried.to_saved()) == json.encode(scene.to_saved())
}

fn expect_taken_back(memory: Memory, was: World, now: World) {
  expect now.springs == memory.before.springs
  for lip, height in now.hill.stone.heights {
    expect height
      == (if memory.moved.has(lip) { memory.before } else { was }).hill.stone.heights[lip]
  }

  expect now.hill.stains == was.hill.stains and now.hill.falls == was.hill.falls
  expect now.hill.released == was.hill.released and now.hill.ticks == was.hill.ticks

  var pools = Map<Int, List<Size>>()
  for basin, name in pool_names(memory.before.hill) { pools.get_or_insert(name, []).push(basin) }
  for _, basins in pools {
    if basins.any(basin => now.hill.stone.rims[basin].any(lip => memory.moved.has(lip))) {
      expect_refilled(basins, memory.before.hill, was.hill, now.hill)
    } else {
      expect basins.all(basin => now.hill.water[basin] == was.hill.water[basin])
    }
  }
}

fn expect_refilled(basins: [Size], first: Hill, was: Hill, now: Hill) {
  [at_first, sunk, refilled] = [first, was, now].map(
    hill => Dye.all.map(dye => basins.sum(basin => Int(hill.water[basin].count(dye))))
  ) else panic("there are three")
  for i in 0..4 { expect sunk[i] <= refilled[i] <= max(at_first[i], sunk[i]) }

  // It falls short only if the sea has run out of each color that it still lacks.
  full = max(at_first.sum(), sunk.sum())
  expect refilled.sum() <= full
  expect refilled.sum() == full
    or Dye.all.all(dye => refilled[Int(dye)] >= at_first[Int(dye)] or now.gone.count(dye) == 0)
}

test "after any play, Undo takes back just the last press that changed something" {
  set_time_limit(12m)
  seed = each(1..=60)
  var scene = World(seed), controls = in_a_window(scene), rng = random.new(seed)
  var last: Memory? = none
  for _ in 0..12 {
    memory = make_press(edit scene, edit controls, edit rng)
    if memory.moved.size > 0 or scene.springs != memory.before.springs { last = memory }
    run_for(edit scene, rng.below(4))
    expect controls.can_undo(scene) == (last is not none)
    if rng.below(2) == 0 { continue }
    if last.take() is some(undone) {
      was = copy scene
      controls.undo(edit scene)
      expect_taken_back(undone, was, scene)
    }

    expect_no_undo(controls, scene)
  }
}
