// These take the picture away, by losing the GPU, having none or hiding the tab.
import shading { vec2 }
import test_tabs { BrowserTab, becomes_true, css, open_blank_tab, open_tab, wait }
import ./helpers/landmarks { highest_spring, lower_lip, lower_rim, upper_lip, upper_rim }
import ./helpers/sights { open_paused }
import ./helpers/tabs {
  click_at, move_mouse, open_paused_at, press_mouse, released, saved_world, settled_moves,
}
import ./springs { Spring }
import ./world { World }

with test_tabs

fn wait_for_gpu(tab: BrowserTab) { expect becomes_true(2m, () => tab.count(css(".alert")) == 0) }

test "a browser with no GPU is told so" {
  expect open_tab("/").is_visible("This page needs a browser that has WebGPU.")
}

test "the water outlasts the loss of the GPU" {
  set_time_limit(12m)
  sight = open_paused()
  sight.run_for(1s)
  sight.tab.lose_gpu(missing_for: 3s)
  wait(3s)
  expect sight.tab.texts(css(".alert"))
    == ["The browser has lost its GPU. The hill will wait for it."]
  wait(3s)
  expect sight.tab.count(css(".alert")) == 0
  sight.run_for(1s)
  sight.draw()
  expect released(sight.tab) == 7680 + 64
  expect sight.shade_at(vec2(70, 31)).brightness() > 100
}

test "while the GPU is lost, presses and Undo change nothing, and Undo keeps its step" {
  set_time_limit(12m)
  tab = open_paused_at(880, 520)
  click_at(tab, lower_rim)
  tab.lose_gpu(missing_for: 1m)

  // The alert lies over the upper rim.
  tab.click(css(".alert"))
  click_at(tab, (450.0, 280.0))
  press_mouse(tab, (300.0, 300.0))
  move_mouse(tab, (600.0, 330.0))
  tab.pointer_up()
  expect tab.count(css(".rim .changed")) == 0
  click_at(tab, highest_spring)
  tab.press("z")
  expect tab.is_disabled("Undo") and settled_moves(tab) == [(lower_lip, 24, 12)]
  expect saved_world(tab).springs == World(1).springs

  wait_for_gpu(tab)
  tab.press("z")
  click_at(tab, upper_rim)
  expect settled_moves(tab) == [(upper_lip, 18, 6)]
}

test "a press that's held as the GPU goes, or as the tab is hidden, ends there and can be undone" {
  set_time_limit(24m)
  (hides, tab) = (each(false, true), open_paused_at(880, 520))
  tab.click("Raise")
  press_mouse(tab, upper_rim)
  wait(250ms)
  if hides {
    tab.hide()
    tab.show()
  } else {
    tab.lose_gpu()
    wait_for_gpu(tab)
  }

  wait(2s)
  move_mouse(tab, (470.0, 260.0))
  tab.pointer_up()
  expect settled_moves(tab) == [(upper_lip, 18, 30)]
  tab.press("z")
  expect settled_moves(tab) == []
}

test "a spring that's being carried as the GPU goes stays where it was then, and can be put back" {
  set_time_limit(12m)
  tab = open_paused_at(880, 520)
  press_mouse(tab, highest_spring)
  move_mouse(tab, lower_rim)
  tab.lose_gpu(missing_for: 5s)
  move_mouse(tab, (450.0, 400.0))
  wait_for_gpu(tab)
  move_mouse(tab, (600.0, 330.0))
  tab.pointer_up()
  expect settled_moves(tab) == []
  expect saved_world(tab).springs[0] == Spring { basin: 734, dye: :turquoise }
  tab.press("z")
  wait(2s)
  expect saved_world(tab).springs[0] == Spring { basin: 14, dye: :turquoise }
}

test "no time passes while the GPU is lost, and none is made up afterward" {
  set_time_limit(12m)
  tab = open_paused_at(880, 520)
  tab.press("p")
  wait(1s)
  expect released(tab) == 7712
  tab.lose_gpu(missing_for: 30s)

  // The clock starts again at the next frame, and a test has four of those a second.
  always(
    () => released(tab) == 7712,
    () => {
      wait_for_gpu(tab)
      wait(250ms)
    },
  )
  wait(1s)
  expect released(tab) == 7744
  wait(1s)
  expect released(tab) == 7776
}

test "in a browser that has no WebGPU, Space carves nothing" {
  set_time_limit(12m)
  tab = open_blank_tab()
  tab.resize(1280, 720)
  tab.visit("/")
  for _ in 0..2 { tab.press_in(css("canvas"), "space") }
  wait(2s)
  tab.reload()
  expect settled_moves(tab) == []
}
