// These press the hill while it isn't drawn, in a window of 880 by 520.
import test_tabs { BrowserTab, becomes_true, css, open_blank_tab, wait }
import ./helpers/tabs { click_at, open_paused_at, saved_world, settled_moves }
import ./world { World }

with test_tabs

fn wait_for_gpu(tab: BrowserTab) { expect becomes_true(2m, () => tab.count(css(".alert")) == 0) }

test "while the GPU is lost, presses and Undo change nothing, and Undo keeps its step" {
  set_time_limit(12m)
  tab = open_paused_at(880, 520)
  click_at(tab, 440.0, 360.0)
  tab.lose_gpu(missing_for: 1m)

  // The alert lies over (450, 240).
  tab.click(css(".alert"))
  click_at(tab, 450.0, 280.0)
  tab.point_at(css("canvas"), 300.0, 300.0)
  tab.pointer_down()
  tab.point_at(css("canvas"), 600.0, 330.0)
  tab.pointer_up()
  expect tab.count(css(".rim .changed")) == 0
  click_at(tab, 434.0, 56.0)
  tab.press("z")
  expect tab.is_disabled("Undo") and settled_moves(tab) == [(1624, 24, 12)]
  expect saved_world(tab).springs == World(1).springs

  wait_for_gpu(tab)
  tab.press("z")
  click_at(tab, 450.0, 240.0)
  expect settled_moves(tab) == [(912, 18, 6)]
}

test "a press that's held as the GPU goes, or as the tab is hidden, ends there and can be undone" {
  set_time_limit(24m)
  (hides, tab) = (each(false, true), open_paused_at(880, 520))
  tab.click("Raise")
  tab.point_at(css("canvas"), 450.0, 240.0)
  tab.pointer_down()
  wait(250ms)
  if hides {
    tab.hide()
    tab.show()
  } else {
    tab.lose_gpu()
    wait_for_gpu(tab)
  }

  wait(2s)
  tab.point_at(css("canvas"), 470.0, 260.0)
  tab.pointer_up()
  expect settled_moves(tab) == [(912, 18, 30)]
  tab.press("z")
  expect settled_moves(tab) == []
}

test "in a browser that has no WebGPU, Space carves nothing" {
  set_time_limit(12m)
  tab = open_blank_tab()
  tab.resize(1280, 720)
  tab.visit("/")
  for _ in 0..2 { tab.press_in(css("canvas"), "space") }
  wait(2s)
  tab.reload()
  expect settled_moves(tab) == []
}
