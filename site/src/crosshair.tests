// These play with the keys alone. In a Sight's window, each step of the crosshair is one unit.
import shading { Vec2, vec2 }
import test_tabs { BrowserTab, css, wait }
import ./helpers/landmarks { lower_rim, middle_lip, middle_rim }
import ./helpers/sights { Sight, open_paused }
import ./helpers/tabs { move_mouse, open_paused_at, saved_world, settled_moves }

with test_tabs

fn walk(sight: Sight, across: Int, down: Int) {
  for _ in 0..across.abs() {
    sight.tab.press_in(css("canvas"), if across < 0 { "shift+left" } else { "shift+right" })
  }

  for _ in 0..down.abs() {
    sight.tab.press_in(css("canvas"), if down < 0 { "shift+up" } else { "shift+down" })
  }
}

fn card(sight: Sight) -> List<Text> { sight.tab.texts(css(".pool")) }

test "the keys read the same card as the mouse does" {
  set_time_limit(12m)
  sight = open_paused()
  walk(sight, -3, 5)
  by_keys = card(sight)
  sight.point_at(sight.middle + vec2(-3, 5))
  expect by_keys.size == 1 and by_keys == card(sight)
}

// `tool` is its key, and the places are in units from the middle of the window.
data Gesture { tool: Text, from: (Int, Int), to: (Int, Int), held_for: Duration = 0s }

const gestures: List<Gesture> = [
  // A tap, a hold and a drag on rims.
  Gesture { tool: "1", from: (1, -2), to: (1, -2) },
  Gesture { tool: "2", from: (1, -2), to: (1, -2), held_for: 1s },
  Gesture { tool: "1", from: (1, -3), to: (1, -1) },
  // A tap and a drag on a spring, and a drag of the view.
  Gesture { tool: "1", from: (-5, -1), to: (-5, -1) },
  Gesture { tool: "2", from: (-5, -1), to: (-2, -3) },
  Gesture { tool: "3", from: (-2, -3), to: (0, 0) },
]

fn point_of(place: (Int, Int)) -> Vec2 { vec2(F32(44 + place.0), F32(26 + place.1)) }

// What the page shows a second after each gesture.
fn screens(uses_keys: Bool) -> List<Text> {
  sight = open_paused(browser: if uses_keys { "keys" } else { "mouse" })
  var shown = List<Text>(), last = (0, 0)
  for gesture in gestures {
    (from, to) = (gesture.from, gesture.to)
    sight.tab.press(gesture.tool)
    if uses_keys {
      walk(sight, from.0 - last.0, from.1 - last.1)
      sight.tab.key_down("space")
      walk(sight, to.0 - from.0, to.1 - from.1)
      sight.tab.key_repeat("space")
    } else {
      sight.point_at(point_of(from))
      sight.tab.pointer_down()
      sight.point_at(point_of(to))
    }

    wait(gesture.held_for)
    if uses_keys { sight.tab.key_up("space") } else { sight.tab.pointer_up() }
    sight.run_for(1s)
    shown.push(sight.tab.screen())
    last = to
  }

  sight.tab.close()
  shown
}

test "each gesture does the same by the keys as by the mouse" {
  set_time_limit(12m)
  expect screens(true) == screens(false)
}

test "the crosshair is drawn where it points, and Space carves nothing until it's shown" {
  set_time_limit(12m)
  sight = open_paused()
  sight.tab.press_in(css("canvas"), "space")
  walk(sight, 2, -1)
  box = sight.tab.bounding_box(css(".crosshair"))
  expect (box.x + box.width / 2.0, box.y + box.height / 2.0) == (368.0, 200.0)
  sight.tab.hide()
  expect not saved_world(sight.tab).is_edited
}

test "a tool that Space holds down is dropped when the hill loses the focus" {
  set_time_limit(12m)
  sight = open_paused()
  walk(sight, 1, -2)
  uncarved = card(sight)
  sight.tab.key_down("space")
  sight.tab.focus("Notch")
  wait(1s)
  expect sight.tab.count(css(".crosshair")) == 0
  sight.point_at(point_of((1, -2)))
  expect card(sight) == uncarved
}

fn center_of_crosshair(tab: BrowserTab) -> (F64, F64) {
  box = tab.bounding_box(css(".crosshair"))
  (box.x + box.width / 2.0, box.y + box.height / 2.0)
}

// The route's spillways and room, and the rim's height.
fn previewed(tab: BrowserTab) -> List<Text> { tab.texts(css(":is(.route, .rim) dd"))[..3] }

test "after a resize, the card is still the crosshair's, and Space carves the rim that it previews" {
  set_time_limit(12m)
  tab = open_paused_at(1280, 720)
  tab.press_in(css("canvas"), "space")
  expect previewed(tab) == ["17 → 16", "80 → 34", "27 → 15"]
  tab.resize(1000, 600)
  wait(250ms)
  expect center_of_crosshair(tab) == (500.0, 300.0)
  expect previewed(tab) == ["17 → 16", "80 → 34", "27 → 15"]
  tab.press("space")
  expect settled_moves(tab) == [(middle_lip, 27, 15)]
  expect previewed(tab).map(figure => Text(figure.cut(' ').0)) == ["16", "34", "15"]
}

type Upset = shrink | squeeze | zoom | mouse_moves | mouse_leaves | mouse_is_held

test "whatever else happens, a crosshair that's shown has the card that a mouse would have there" {
  set_time_limit(24m)
  sight = open_paused()
  tab = sight.tab
  for upset in Upset.all {
    tab.resize(880, 520)
    tab.point_at(css("canvas"), 300.0, 200.0)
    if upset == :mouse_is_held { tab.pointer_down() }
    wait(250ms)
    walk(sight, 2, 1)
    match upset {
      :shrink => tab.resize(704, 416)
      :squeeze => tab.resize(880, 440)
      :zoom => tab.press_in(css("canvas"), "+")
      :mouse_moves => tab.point_at(css("canvas"), 320.0, 220.0)
      :mouse_leaves => tab.hover("Look")
      :mouse_is_held => tab.pointer_up()
    }

    wait(250ms)

    // Only the mouse, on the hill, takes over from it.
    expect tab.count(css(".crosshair"))
      == (if upset is :mouse_moves | :mouse_is_held { 0 } else { 1 })
    if tab.count(css(".crosshair")) == 0 { continue }
    (shown, (x, y)) = (card(sight), center_of_crosshair(tab))
    tab.point_at(css("canvas"), x, y)
    expect shown.size == 1 and shown == card(sight)
  }
}

test "a resize with Space held is no drag, and the tool keeps a rim that stays under it" {
  set_time_limit(24m)
  (steps, sight) = (each(0, 12), Sight { tab: open_paused_at(880, 520) })
  sight.tab.press_in(css("canvas"), "space")
  walk(sight, steps, 0)
  sight.tab.press("2")
  sight.tab.key_down("space")
  wait(250ms)
  sight.tab.resize(704, 416)
  wait(500ms)
  sight.tab.key_up("space")
  expect settled_moves(sight.tab).map(((_, first, now)) => now - first)
    == [if steps == 0 { 24 } else { 12 }]
}

test "the mouse can't take the hand while Space is held, and takes it with its next move" {
  set_time_limit(12m)
  tab = open_paused_at(880, 520)
  tab.click("Raise")
  tab.press_in(css("canvas"), "space")
  expect center_of_crosshair(tab) == middle_rim
  tab.key_down("space")
  wait(250ms)
  for spot in [(300.0, 300.0), (600.0, 330.0)] { move_mouse(tab, spot) }
  tab.key_up("space")
  expect center_of_crosshair(tab) == middle_rim and settled_moves(tab) == [(middle_lip, 27, 39)]
  move_mouse(tab, lower_rim)
  expect tab.count(css(".crosshair")) == 0
}

test "the crosshair stops at the window's edge, and one step brings it back" {
  set_time_limit(12m)
  sight = Sight { tab: open_paused_at(880, 520) }
  sight.tab.press_in(css("canvas"), "space")
  walk(sight, 60, 0)
  expect center_of_crosshair(sight.tab) == (880.0, 260.0)
  walk(sight, -1, 0)
  expect center_of_crosshair(sight.tab) == (872.0, 260.0) and settled_moves(sight.tab) == []
}
