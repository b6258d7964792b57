// These work the springs on the page, in a window of 880 by 520.
import test_tabs { BrowserTab, wait }
import ./helpers/devices { Device, Pointer }
import ./helpers/landmarks { highest_spring, lower_rim, middle_rim }
import ./helpers/tabs { click_at, open_paused_at, saved_world, settled_moves }
import ./rules/drops { Dye }

with test_tabs

fn dye_after(edit pointer: Pointer, held_for: Duration) -> Dye {
  pointer.press_at(highest_spring)
  wait(held_for)
  pointer.lift()
  wait(2s)
  saved_world(pointer.tab).springs[0].dye
}

fn pointer_on(tab: BrowserTab, device: Device) -> Pointer {
  Pointer { tab, device, aim: middle_rim }
}

test "a spring that's held keeps its color, and one that's tapped changes it, at any pace" {
  set_time_limit(12m)
  tab = open_paused_at(880, 520)
  var mouse = pointer_on(tab, :mouse)
  var finger = pointer_on(tab, :finger)
  var keys = pointer_on(tab, :keys)
  click_at(tab, lower_rim)
  expect dye_after(edit mouse, 5s) == :turquoise
  tab.press("z")
  expect settled_moves(tab) == []

  expect dye_after(edit finger, 1s) == :turquoise
  expect dye_after(edit keys, 1s) == :turquoise
  expect dye_after(edit keys, 250ms) == :gold
  tab.press("f")
  expect dye_after(edit mouse, 250ms) == :rose
  expect dye_after(edit finger, 250ms) == :indigo
}
