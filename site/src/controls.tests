// These send a mouse's events to a window that shows ten pixels to a unit.
type Across = Int where 0 <= it < 880
type Down = Int where 0 <= it < 520

fn in_a_window() -> Controls {
  var controls = Controls()
  controls.resize(880.0, 520.0)
  controls
}

fn mouse_at(x: Int, y: Int) -> PointerEvent { PointerEvent { x: F64(x), y: F64(y) } }

test "the wheel zooms on the pointer, wherever that is" (x: Across, y: Down) {
  var controls = in_a_window()
  before = controls.camera.point_under(F64(x), F64(y))
  controls.turn_wheel(PointerEvent { ..mouse_at(x, y), dy: -200.0 })
  expect controls.camera.zoom.scale > 1.1
  expect (controls.camera.point_under(F64(x), F64(y)) - before).length() < 0.001
}
