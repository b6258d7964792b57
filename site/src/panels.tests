// These press on what lies over the hill, and then read the hill from its save.
import test_tabs { BrowserTab, css, wait }
import ./sights { open_paused, saved_world }
import ./world { World }

with test_tabs

// The hill fills the window, so there are rims behind every panel.
fn open_zoomed(width: Int, height: Int) -> BrowserTab {
  tab = open_paused().tab
  tab.resize(width, height)
  wait(500ms)
  for _ in 0..2 { tab.press_in(css("canvas"), "+") }
  tab
}

// How far each lip has moved, for those that have. No spring may have changed.
fn changes(tab: BrowserTab) -> List<Int> {
  wait(2s)
  (first, now) = (World(1), saved_world(tab))
  expect now.springs == first.springs
  List
    .filled_by(
      first.terraces.lips.size,
      lip => now.hill.stone.rise(lip) - first.hill.stone.rise(lip),
    )
    .filter(change => change != 0)
}

fn click_at(tab: BrowserTab, x: F64, y: F64) {
  tab.point_at(css("canvas"), x, y)
  tab.pointer_down()
  tab.pointer_up()
}

test "a click on the totals, the card or the hint carves nothing, and one in plain view does" {
  set_time_limit(12m)
  tab = open_zoomed(1280, 720)
  for (x, y) in [(120.0, 80.0), (1150.0, 80.0), (700.0, 642.0)] { click_at(tab, x, y) }
  tab.point_at(css("canvas"), 120.0, 80.0)
  tab.pointer_down()
  wait(2s)
  tab.point_at(css("canvas"), 640.0, 360.0)
  tab.pointer_up()
  expect changes(tab) == []

  click_at(tab, 640.0, 360.0)
  expect changes(tab) == [-12]
}

test "a tap on a phone's hint carves nothing" {
  set_time_limit(12m)
  tab = open_zoomed(320, 568)
  hint = tab.bounding_box(css(".hint"))
  tab.finger_down(css("canvas"), 160.0, hint.y + hint.height / 2.0)
  tab.finger_up()
  expect changes(tab) == []
}
