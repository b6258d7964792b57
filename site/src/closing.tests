// These press the hill just after a dialog or a notice has closed, in a window of 880 by 520.
import json
import test_tabs { BrowserTab, css, wait }
import ./helpers/devices { Device, Pointer }
import ./helpers/tabs { click_at, open_paused_at, saved_text, saved_world, settled_moves }
import ./world { World }

with test_tabs

test "a double click on Cancel carves nothing, and leaves the notch before it to be undone" {
  set_time_limit(12m)
  tab = open_paused_at(880, 520)
  click_at(tab, 440.0, 360.0)
  tab.click("New hill")
  wait(1s)
  tab.double_click("Cancel")
  expect settled_moves(tab) == [(1624, 24, 12)]
  tab.press("z")
  expect settled_moves(tab) == []
  click_at(tab, 440.0, 360.0)
  expect settled_moves(tab) == [(1624, 24, 12)]
}

test "a double click on Start anew leaves the new hill as it grew" {
  set_time_limit(12m)
  tab = open_paused_at(880, 520)
  tab.click("New hill")
  wait(1s)
  tab.double_click("Start anew")
  expect settled_moves(tab) == [] and tab.is_disabled("Undo")
  seed = saved_world(tab).seed
  expect seed != 1 and saved_text(tab) == json.encode(World(seed).to_saved())
}

test "a double click on a notice's Dismiss carves nothing" {
  set_time_limit(12m)
  tab = open_paused_at(880, 520, save: "unreadable")
  tab.double_click("Dismiss")
  expect settled_moves(tab) == [] and not tab.is_visible("Dismiss")
}

// Each way that a click or a tap takes something off the hill, and the key that puts it there.
table Closer | key: Str | label: Str {
  dismiss    | "1"      | "Dismiss"
  cancel     | "n"      | "Cancel"
  back       | "?"      | "Back to the hill"
  backdrop   | "?"      | ""
  start_anew | "n"      | "Start anew"
}

fn close(tab: BrowserTab, closer: Closer, by_finger: Bool = false) {
  tab.press(closer.key)
  wait(1s)
  match (closer, by_finger) {
    (:backdrop, true) => {
      tab.finger_down(css("dialog"), -100.0, 250.0)
      tab.finger_up()
    }
    (:backdrop, false) => {
      tab.point_at(css("dialog"), -100.0, 250.0)
      tab.pointer_down()
      tab.pointer_up()
    }
    (_, true) => tab.tap(closer.label)
    (_, false) => tab.click(closer.label)
  }

  expect tab.count(css("dialog, .alert")) == 0
}

test "whatever a click has closed, a press is on a panel for half a second, and no longer" {
  set_time_limit(36m)
  (device, tab) = (each(Device.mouse, :finger, :keys), open_paused_at(880, 520, save: "unreadable"))
  var pointer = Pointer { tab, device, aim: (440.0, 260.0) }
  for closer in Closer.all {
    close(tab, closer, by_finger: device == :finger)
    wait(500ms)
    if device != :finger { pointer.move_to(440.0, 260.0) }
    expect tab.count(css(".rim .changed")) == 0
    pointer.press_at(440.0, 260.0)
    wait(1s)
    pointer.move_to(440.0, 284.0)
    pointer.lift()
    expect tab.is_disabled("Undo")
  }

  expect settled_moves(tab) == []
  close(tab, :cancel, by_finger: device == :finger)
  wait(510ms)
  pointer.press_at(440.0, 260.0)
  pointer.lift()
  expect settled_moves(tab).size == 1
}

test "a dialog that a key has closed holds up no press" {
  set_time_limit(12m)
  tab = open_paused_at(880, 520)
  tab.press("n")
  tab.press("escape")
  tab.press("n")
  tab.press_in("Cancel", "enter")
  click_at(tab, 440.0, 360.0)
  expect settled_moves(tab) == [(1624, 24, 12)]
}
