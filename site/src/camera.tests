fn sized(width: F64, height: F64) -> Camera {
  var camera = Camera()
  camera.resize(width, height)
  camera
}

test "a wide window starts with the whole hill in its middle, unstretched" {
  shown = sized(1040.0, 520.0).in_view()
  expect (shown.top_left - vec2(-8, 0)).length() < 0.001
  expect (shown.size - vec2(104, 52)).length() < 0.001
}

test "an upright phone starts closer" { expect sized(390.0, 800.0).in_view().size.x < extent.x / 2 }

test "a phone that's turned upright later keeps its zoom" {
  var camera = sized(800.0, 390.0)
  camera.resize(390.0, 800.0)
  expect camera.zoom.scale == 1.0
}

test "zooming keeps the same point under the pointer" {
  var camera = sized(880.0, 520.0)
  before = camera.point_under(300.0, 200.0)
  camera.follow(Motion { x: 300.0, y: 200.0, scale: 4.0 })
  expect (camera.point_under(300.0, 200.0) - before).length() < 0.001
  expect (camera.in_view().size.x - 22).abs() < 0.001
}
