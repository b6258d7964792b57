// These play with the keys alone. In their window, each step of the crosshair is one unit.
import shading { Vec2, vec2 }
import test_tabs { css, wait }
import ./sights { Sight, open_paused }

with test_tabs

fn walk(sight: Sight, across: Int, down: Int) {
  for _ in 0..across.abs() {
    sight.tab.press_in(css("canvas"), if across < 0 { "shift+left" } else { "shift+right" })
  }

  for _ in 0..down.abs() {
    sight.tab.press_in(css("canvas"), if down < 0 { "shift+up" } else { "shift+down" })
  }
}

fn card(sight: Sight) -> List<Text> { sight.tab.texts(css(".pool")) }

test "the keys read the same card as the mouse does" {
  set_time_limit(12m)
  sight = open_paused()
  walk(sight, -3, 5)
  by_keys = card(sight)
  sight.point_at(sight.middle + vec2(-3, 5))
  expect by_keys.size == 1 and by_keys == card(sight)
}
