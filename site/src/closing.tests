// These press the hill just after a dialog or a notice has closed, in a window of 880 by 520.
import json
import test_tabs { wait }
import ./sights { click_at, moved_rims, open_paused_at, saved_text, saved_world }
import ./world { World }

with test_tabs

test "a double click on Cancel carves nothing, and leaves the notch before it to be undone" {
  set_time_limit(12m)
  tab = open_paused_at(880, 520)
  click_at(tab, 440.0, 360.0)
  tab.click("New hill")
  wait(1s)
  tab.double_click("Cancel")
  expect moved_rims(tab) == [(1624, 24, 12)]
  tab.press("z")
  expect moved_rims(tab) == []
  click_at(tab, 440.0, 360.0)
  expect moved_rims(tab) == [(1624, 24, 12)]
}

test "a double click on Start anew leaves the new hill as it grew" {
  set_time_limit(12m)
  tab = open_paused_at(880, 520)
  tab.click("New hill")
  wait(1s)
  tab.double_click("Start anew")
  expect moved_rims(tab) == [] and tab.is_disabled("Undo")
  seed = saved_world(tab).seed
  expect seed != 1 and saved_text(tab) == json.encode(World(seed).to_saved())
}

test "a double click on a notice's Dismiss carves nothing" {
  set_time_limit(12m)
  tab = open_paused_at(880, 520, save: "unreadable")
  tab.double_click("Dismiss")
  expect moved_rims(tab) == [] and not tab.is_visible("Dismiss")
}
