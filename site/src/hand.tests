import shading { vec2 }

const lip = 900

fn holding(tool: Tool) -> (Hand, World) {
  var fresh = Hand()
  scene = World(1)
  fresh.choose(tool, scene)
  (fresh, scene)
}

// How far each lip has moved, for those that have.
fn changes(before: World, after: World) -> List<(Int, Int)> {
  List
    .filled_by(
      before.terraces.lips.size,
      id => (Int(id), after.hill.stone.rise(id) - before.hill.stone.rise(id)),
    )
    .filter(((_, change)) => change != 0)
}

test "a tap makes one stroke on the lip under it" {
  (tool, change) = each((Tool.notch, -12), (Tool.raise, 12))
  var (held, scene) = holding(tool)
  held.press(scene.terraces.spout(lip), scene)
  held.lift(true, edit scene)
  expect changes(World(1), scene) == [(lip, change)]
}

test "a tool that's held down strikes twice a second, until it's lifted" {
  var (held, scene) = holding(:raise)
  held.press(scene.terraces.spout(lip), scene)
  for _ in 0..10 { held.pass_time(0.125, edit scene) }
  held.lift(true, edit scene)
  held.pass_time(5.0, edit scene)
  expect changes(World(1), scene) == [(lip, 36)]
}

test "a quick drag cuts each rim that it crosses once" {
  var (held, scene) = holding(:notch)
  held.press(vec2(45, 12), scene)
  held.move(vec2(45, 32), edit scene)
  cuts = changes(World(1), scene)
  expect cuts.size > 15 and cuts.all(((_, change)) => change == -12)
  for id, span in scene.terraces.spans {
    if span.left < 45 < span.right and 13 < scene.terraces.spout(id).y < 31 {
      expect cuts.has((id, -12))
    }
  }
}

test "hovering, looking, pinching and pressing on the sky carve nothing" {
  var (held, scene) = holding(:notch)
  rim = scene.terraces.spout(lip)
  held.move(rim, edit scene)
  held.pass_time(1.0, edit scene)
  held.press(vec2(2, 2), scene)
  held.lift(true, edit scene)
  held.press(rim, scene)
  held.start_panning()
  held.lift(false, edit scene)
  held.choose(:look, scene)
  held.press(rim, scene)
  held.lift(true, edit scene)
  expect changes(World(1), scene).is_empty()
}

test "a spring is carried to another basin, but not to one that has a spring" {
  var (held, scene) = holding(each(Tool.notch, Tool.raise))
  held.press(scene.mouth(0), scene)
  held.move(scene.terraces.bowls[700].heart(), edit scene)
  held.move(scene.terraces.bowls[scene.springs[1].basin].heart(), edit scene)
  held.lift(false, edit scene)
  expect scene.springs[0].basin == 700 and scene.springs[0].dye == :turquoise
  expect changes(World(1), scene).is_empty()
}

test "looking around doesn't pick up a spring" {
  var (held, scene) = holding(:look)
  held.press(scene.mouth(0), scene)
  held.move(scene.terraces.bowls[700].heart(), edit scene)
  expect held.grip == :panning and scene.springs == World(1).springs
}

test "tapping a spring takes it through the colors" {
  var (held, scene) = holding(:notch)
  for name in ["gold", "rose", "indigo", "turquoise"] {
    held.press(scene.mouth(0), scene)
    held.lift(true, edit scene)
    expect scene.springs[0].dye.name == name
  }
}
