// These send a mouse's events to a window that shows ten pixels to a unit.
type Across = Int where 0 <= it < 880
type Down = Int where 0 <= it < 520

fn in_a_window() -> Controls {
  var controls = Controls()
  controls.resize(880.0, 520.0)
  controls
}

fn mouse_at(x: Int, y: Int) -> PointerEvent { PointerEvent { x: F64(x), y: F64(y) } }

test "the wheel zooms on the pointer, wherever that is" (x: Across, y: Down) {
  var controls = in_a_window()
  before = controls.camera.point_under(F64(x), F64(y))
  controls.turn_wheel(PointerEvent { ..mouse_at(x, y), dy: -200.0 })
  expect controls.camera.zoom.scale > 1.1
  expect (controls.camera.point_under(F64(x), F64(y)) - before).length() < 0.001
}

fn carved_lips(before: World, after: World) -> List<Size> {
  List
    .filled_by(before.terraces.lips.size, lip => Size(lip))
    .filter(lip => after.hill.stone.heights[lip] != before.hill.stone.heights[lip])
}

test "zooming out in the middle of a drag cuts no channel across the hill" {
  var controls = in_a_window(), scene = World(1)
  controls.move_view(Motion { x: 700.0, y: 310.0, scale: 8.0 })
  controls.press(mouse_at(300, 260), scene)
  controls.move(mouse_at(300, 280), edit scene)
  before = copy scene
  controls.move_view(Motion { x: 440.0, y: 260.0, scale: 0.0 })
  controls.move(mouse_at(300, 281), edit scene)
  expect carved_lips(before, scene).size <= 1
}

test "a tool that's dragged out to sea stops carving the last rim" {
  var controls = in_a_window(), scene = World(1)
  controls.press(mouse_at(700, 310), scene)
  controls.move(mouse_at(700, 500), edit scene)
  before = copy scene
  controls.pass_time(1.0, edit scene)
  expect carved_lips(before, scene).is_empty()
}
