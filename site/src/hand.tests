import random
import shading { vec2 }
import ./helpers/hills { moved_lips }

// A lip of the first hill, and its rise there.
const lip = 900
const rise = 23

fn holding(tool: Tool) -> (Hand, World) {
  var fresh = Hand()
  scene = World(1)
  fresh.choose(tool, scene)
  (fresh, scene)
}

test "a tap makes one stroke on the lip under it" {
  (tool, change) = each((Tool.notch, -12), (Tool.raise, 12))
  var (held, scene) = holding(tool)
  held.press(scene.terraces.spout(lip), scene)
  held.lift(true, edit scene)
  expect moved_lips(World(1), scene) == [(lip, rise, rise + change)]
}

test "a tool that's held down strikes twice a second, until it's lifted" {
  var (held, scene) = holding(:raise)
  held.press(scene.terraces.spout(lip), scene)
  for _ in 0..10 { held.pass_time(0.125, edit scene) }
  held.lift(true, edit scene)
  held.pass_time(5.0, edit scene)
  expect moved_lips(World(1), scene) == [(lip, rise, rise + 36)]
}

test "a quick drag cuts each rim that it crosses once" {
  var (held, scene) = holding(:notch)
  held.press(vec2(45, 12), scene)
  held.move(vec2(45, 32), edit scene)
  cuts = moved_lips(World(1), scene)
  expect cuts.size > 15 and cuts.all(((_, was, now)) => now - was == -12)
  for id, span in scene.terraces.spans {
    if span.left < 45 < span.right and 13 < scene.terraces.spout(id).y < 31 {
      expect cuts.any(((cut, _, _)) => cut == id)
    }
  }
}

test "hovering, looking, pinching and pressing on the sky carve nothing" {
  var (held, scene) = holding(:notch)
  rim = scene.terraces.spout(lip)
  held.move(rim, edit scene)
  held.pass_time(1.0, edit scene)
  held.press(vec2(2, 2), scene)
  held.lift(true, edit scene)
  held.press(rim, scene)
  held.start_panning()
  held.lift(false, edit scene)
  held.choose(:look, scene)
  held.press(rim, scene)
  held.lift(true, edit scene)
  expect moved_lips(World(1), scene).is_empty()
}

test "a spring is carried to another basin, but not to one that has a spring" {
  var (held, scene) = holding(each(Tool.notch, Tool.raise))
  held.press(scene.mouth(0), scene)
  held.move(scene.terraces.bowls[700].heart(), edit scene)
  held.move(scene.terraces.bowls[scene.springs[1].basin].heart(), edit scene)
  held.lift(false, edit scene)
  expect scene.springs[0].basin == 700 and scene.springs[0].dye == :turquoise
  expect moved_lips(World(1), scene).is_empty()
}

test "looking around doesn't pick up a spring" {
  var (held, scene) = holding(:look)
  held.press(scene.mouth(0), scene)
  held.move(scene.terraces.bowls[700].heart(), edit scene)
  expect held.grip == :panning and scene.springs == World(1).springs
}

test "tapping a spring takes it through the colors" {
  var (held, scene) = holding(:notch)
  for name in ["gold", "rose", "indigo", "turquoise"] {
    held.press(scene.mouth(0), scene)
    held.lift(true, edit scene)
    expect scene.springs[0].dye.name == name
  }
}

test "a tap a little behind a rim still reaches it" {
  var (held, scene) = holding(:notch)
  held.press(scene.terraces.spout(lip) - vec2(0, 0.2), scene)
  held.lift(true, edit scene)
  expect moved_lips(World(1), scene) == [(lip, rise, rise - 12)]
}

test "the first stroke waits a tenth of a second for a second finger" {
  var (held, scene) = holding(:notch)
  held.press(scene.terraces.spout(lip), scene)
  held.pass_time(0.1, edit scene)
  expect moved_lips(World(1), scene).is_empty()
}

test "a drag cuts the rim that it starts on, and follows its path around a corner" {
  var (held, scene) = holding(:notch)
  start = scene.terraces.spout(lip)
  corner = start + vec2(0, 8)
  held.press(start, scene)
  held.move(corner, edit scene)
  held.move(corner + vec2(8, 0), edit scene)
  cuts = moved_lips(World(1), scene)
  expect cuts.has((lip, rise, rise - 12))
    and cuts.any(((id, _, _)) => scene.terraces.spans[id].left > start.x + 2)
  for (id, _, _) in cuts {
    spout = scene.terraces.spout(id)
    expect (spout.x - corner.x).abs() < 1.5 or (spout.y - corner.y).abs() < 1.5
  }
}

test "a spring that's dropped in the sea goes to the nearest basin" {
  var scene = World(1)
  sea = vec2(F32(each(-10, 44, 95)), 60)
  scene.move_spring(0, sea)
  distance = (scene.terraces.bowls[scene.springs[0].basin].center - sea).length()
  expect scene.terraces.bowls.all(bowl => (bowl.center - sea).length() >= distance)
}

test "a full pool below a dry basin isn't called dry" {
  var (held, scene) = holding(:notch)
  for basin, bowl in copy scene.terraces.bowls {
    if scene.hill.water[basin].total() == 0 { continue }
    held.move(bowl.heart(), edit scene)
    expect held.sound(scene) is some(pool) and pool.water.total() > 0
  }
}

test "a pointer that trembles where two lips meet doesn't build them to the top" {
  var (held, scene) = holding(:raise)
  held.press(vec2(37.15, 10.17), scene)
  for twitch in 0..12 {
    held.move(vec2(32.15 + F32(twitch % 2) * 0.07, 10.17), edit scene)
  }

  expect moved_lips(World(1), scene).map(((_, was, now)) => now - was).max() == 12
}

test "only time makes a second stroke, however the pointer wanders about one spot" (seed: Int) {
  var (held, scene) = holding(:raise)
  var rng = random.new(seed)
  (first, spot) = (copy scene, scene.terraces.spout(Size(rng.below(scene.terraces.lips.size))))
  held.press(spot, scene)
  for _ in 0..40 {
    (x, y) = rng.float32_pair()
    held.move(spot + (vec2(x, y) - 0.5) * 0.55, edit scene)
  }

  expect moved_lips(first, scene).all(((_, was, now)) => now - was == 12)
}

test "a drag that goes back along its channel cuts it deeper" {
  var (held, scene) = holding(:notch)
  spout = scene.terraces.spout(lip)
  held.press(spout - vec2(0, 2), scene)
  for end in [spout + vec2(0, 2), spout - vec2(0, 2)] { held.move(end, edit scene) }
  expect scene.hill.stone.rise(lip) == max(World(1).hill.stone.rise(lip) - 24, 1)
}

test "a tap on a spring doesn't go to the spring beside it" {
  var (held, scene) = holding(:notch)
  scene.move_spring(0, scene.terraces.bowls[160].heart())
  scene.move_spring(1, scene.terraces.bowls[172].heart())
  held.press(scene.mouth(1), scene)
  held.lift(true, edit scene)
  expect scene.springs[0].dye == :turquoise and scene.springs[1].dye == :indigo
}
