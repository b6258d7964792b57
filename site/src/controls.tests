// These send a mouse's events to a window that shows ten pixels to a unit.
import random
import shading { Vec2, vec2 }
import ./hand { Tool }
import ./helpers/hills { moved_lips }
import ./helpers/landmarks { highest_spring, lower_rim }
import ./outlook { Outlook }

type Across = Int where 0 <= it < 880
type Down = Int where 0 <= it < 520

pub fn in_a_window(scene: World) -> Controls {
  var controls = Controls()
  controls.resize(880.0, 520.0, scene)
  controls.show_picture(0.0)
  controls
}

pub fn mouse_at(x: Int, y: Int) -> PointerEvent { PointerEvent { x: F64(x), y: F64(y) } }

const on_spring = PointerEvent { x: highest_spring.0, y: highest_spring.1 }

test "the wheel zooms on the pointer, wherever that is" (x: Across, y: Down) {
  scene = World(1)
  var controls = in_a_window(scene)
  before = controls.camera.point_under(F64(x), F64(y))
  controls.turn_wheel(PointerEvent { ..mouse_at(x, y), dy: -200.0 }, scene)
  expect controls.camera.zoom.scale > 1.1
  expect (controls.camera.point_under(F64(x), F64(y)) - before).length() < 0.001
}

test "zooming out in the middle of a drag cuts no channel across the hill" {
  var scene = World(1), controls = in_a_window(scene)
  controls.move_view(Motion { x: 700.0, y: 310.0, scale: 8.0 }, scene)
  controls.press(mouse_at(300, 260), edit scene)
  controls.move(mouse_at(300, 280), :main, edit scene)
  before = copy scene
  controls.move_view(Motion { x: 440.0, y: 260.0, scale: 0.0 }, scene)
  controls.move(mouse_at(300, 281), :main, edit scene)
  expect moved_lips(before, scene).size <= 1
}

test "a tool that's dragged out to sea stops carving the last rim" {
  var scene = World(1), controls = in_a_window(scene)
  controls.press(mouse_at(700, 310), edit scene)
  controls.move(mouse_at(700, 500), :main, edit scene)
  before = copy scene
  controls.pass_time(1.0, edit scene)
  expect moved_lips(before, scene).is_empty()
}

// Whether a path comes within a unit of the box around a lip and its wall.
fn passes_by(scene: World, lip: Size, from: Vec2, to: Vec2) -> Bool {
  (span, bowl) = (scene.terraces.spans[lip], scene.terraces.bowls[scene.terraces.lips[lip].upper])
  List
    .filled_by(101, step => from.mix(to, F32(step) / 100))
    .any(
      point => span.left - 1 < point.x < span.right + 1
        and -1 < point.y - bowl.center.y < bowl.radius.y * 1.25 + bowl.wall + 1
    )
}

test "however the view moves, the hand stays under the pointer, and carves only there" (seed: Int) {
  set_time_limit(4m)
  var scene = World(1), controls = in_a_window(scene), rng = random.new(seed)
  var mouse = mouse_at(440, 260), is_down = false
  controls.move(mouse, :all_up, edit scene)
  for _ in 0..100 {
    (before, last) = (copy scene, copy mouse)
    (x, y) = (rng.below(880), rng.below(520))
    match rng.below(8) {
      0 => controls.choose(Tool.all[rng.below(3)], scene)
      1 => controls.move_view(Motion { x: F64(x), y: F64(y), scale: rng.float() * 3.0 }, scene)
      2 => controls.resize(F64(880 + x), F64(520 + y), scene)
      3 => controls.pass_time(0.5, edit scene)
      4 | 5 => {
        if is_down { controls.lift(mouse, edit scene) } else { controls.press(mouse, edit scene) }
        is_down = not is_down
      }
      // A shorter move might be taken for part of a tap.
      else => if (F64(x) - mouse.x).abs() > 20.0 {
        mouse = mouse_at(x, y)
        controls.move(mouse, if is_down { :main } else { :all_up }, edit scene)
      }
    }

    from = controls.camera.point_under(last.x, last.y)
    to = controls.camera.point_under(mouse.x, mouse.y)
    expect moved_lips(before, scene).all(((lip, _, _)) => passes_by(scene, lip, from, to))
    expect controls.hand.position == to
  }
}

test "a held spring shows its route, and its events' times alone say whether that was a tap" {
  (held_ms, frame_seconds) = (each(0.0, 500.0, 501.0, 5000.0), each(0.0, 5.0))
  var scene = World(1), controls = in_a_window(scene)
  trembled = PointerEvent { ..on_spring, x: on_spring.x + 1.0 }
  controls.press(PointerEvent { ..on_spring, time_stamp: 9000.0 }, edit scene)
  controls.pass_time(frame_seconds, edit scene)
  controls.move(trembled, :main, edit scene)
  expect Outlook(scene, controls.hand, false, false).streams.size == 1
  controls.lift(PointerEvent { ..trembled, time_stamp: 9000.0 + held_ms }, edit scene)
  expect scene.springs[0].dye == (if held_ms > 500.0 { :turquoise } else { :gold })
  expect scene.is_edited == (held_ms <= 500.0)
}

test "whichever buttons go down and up, the hill changes only under the main one" (seed: Int) {
  set_time_limit(4m)
  var scene = World(1), controls = in_a_window(scene), rng = random.new(seed)
  var mouse = mouse_at(440, 260), left = false, right = false
  controls.choose(:raise, scene)
  for _ in 0..40 {
    (heights, springs) = (copy scene.hill.stone.heights, copy scene.springs)
    (had_left, had_right) = (left, right)
    match rng.below(5) {
      0 => left = not left
      1 => right = not right
      2 => mouse = on_spring
      else => mouse = mouse_at(300 + rng.below(300), 200 + rng.below(100))
    }

    // A browser reports only the first button down and the last one up, and the rest as moves.
    buttons: Buttons = if left { :main } else if right { :others } else { :all_up }
    match (had_left or had_right, left or right) {
      (false, true) =>
        controls.press(PointerEvent { ..mouse, button: if left { 0 } else { 2 } }, edit scene)
      (true, false) => controls.lift(mouse, edit scene)
      else => controls.move(mouse, buttons, edit scene)
    }

    controls.pass_time(0.25, edit scene)
    expect left or not controls.hand.is_at_work()
    expect left or had_left or (scene.hill.stone.heights == heights and scene.springs == springs)
  }
}

test "a press takes hold of a rim just when that was foreseen" {
  // The last is in the sky.
  (x, y) = each(lower_rim, highest_spring, (800.0, 30.0))
  var scene = World(1)
  for (is_drawn, is_on_panel) in [(true, false), (true, true), (false, false), (false, true)] {
    var controls = in_a_window(scene)
    if not is_drawn { controls.lose_picture(scene) }
    controls.move(PointerEvent { x, y }, :all_up, edit scene)
    controls.foresee_press(0.0, (_, _) => is_on_panel)
    foreseen = copy controls.can_press
    controls.press(PointerEvent { x, y }, edit scene, is_on_panel: is_on_panel)
    expect foreseen == (controls.hand.grip == :poised)
  }
}
