// These press on what lies over the hill, and then read the hill from its save.
import json
import test_tabs { BrowserTab, css, wait }
import ./helpers/devices { Device, Pointer }
import ./helpers/landmarks { lower_lip, lower_rim, middle_lip, middle_rim }
import ./helpers/sights { open_paused }
import ./helpers/tabs {
  click_at, figures, move_mouse, open_paused_at, press_mouse, saved_text, saved_world,
  settled_moves,
}
import ./world { World }

with test_tabs

// The hill fills the window, so there are rims behind every panel.
fn open_zoomed(width: Int, height: Int) -> BrowserTab {
  tab = open_paused().tab
  tab.resize(width, height)
  wait(500ms)
  for _ in 0..2 { tab.press_in(css("canvas"), "+") }
  tab
}

fn has_first_springs(tab: BrowserTab) -> Bool { saved_world(tab).springs == World(1).springs }

test "a click on the totals, the card or the hint carves nothing, and one in plain view does" {
  set_time_limit(12m)
  tab = open_zoomed(1280, 720)
  hint = tab.bounding_box(css(".hint"))
  on_hint = (hint.x + hint.width / 2.0, hint.y + hint.height / 2.0)
  for spot in [(120.0, 80.0), (1150.0, 80.0), on_hint] { click_at(tab, spot) }
  press_mouse(tab, (120.0, 80.0))
  wait(2s)
  move_mouse(tab, (640.0, 360.0))
  tab.pointer_up()
  expect settled_moves(tab) == [] and has_first_springs(tab)

  click_at(tab, (640.0, 360.0))
  expect settled_moves(tab) == [(middle_lip, 27, 15)] and has_first_springs(tab)
}

test "a tap on a phone's hint carves nothing" {
  set_time_limit(12m)
  tab = open_zoomed(320, 568)
  hint = tab.bounding_box(css(".hint"))
  tab.finger_down(css("canvas"), 160.0, hint.y + hint.height / 2.0)
  tab.finger_up()
  expect settled_moves(tab) == [] and has_first_springs(tab)
}

test "no pointer changes the hill from any panel, though it's held and then dragged off" {
  set_time_limit(48m)
  (device, tab) = (each(Device.mouse, :finger, :keys), open_zoomed(800, 400))
  var pointer = Pointer { tab, device, aim: (400.0, 200.0) }

  // This brings up a notice and the card.
  tab.set_storage_full(true)
  tab.press("3")
  pointer.press_at((392.0, 160.0))
  pointer.lift()
  wait(5s)

  // The mouse and a finger stop at the others, and never reach the canvas.
  var panels: List<Text> = [".totals", ".pool", ".hint"]
  if device == :keys {
    panels += [".alert", "footer .panel", `[aria-label="Zoom in"]`]
  }

  for turn, panel in panels {
    tab.press(if turn % 2 == 0 { "1" } else { "2" })
    box = tab.bounding_box(css(panel))
    (x, y) = (box.x + box.width / 2.0, box.y + min(box.height / 2.0, 30.0))
    pointer.press_at((x, y))
    pointer.lift()
    pointer.press_at((x, y))
    wait(1s)
    pointer.move_to((x, if y < 200.0 { 200.0 } else { 232.0 }))
    wait(1s)
    pointer.lift()
  }

  tab.set_storage_full(false)
  wait(5s)
  expect settled_moves(tab) == [] and has_first_springs(tab)

  // A drag that begins on the hill still carves, even where it passes under a panel.
  pointer.press_at((120.0, 224.0))
  pointer.move_to((120.0, 40.0))
  pointer.lift()
  expect settled_moves(tab).size > 4 and has_first_springs(tab)
}

test "Look drags the view even from a panel" {
  set_time_limit(12m)
  tab = open_paused_at(880, 520)
  tab.press_in(css("canvas"), "+")
  tab.click("Look")
  move_mouse(tab, (440.0, 300.0))
  card = tab.texts(css(".pool"))
  expect figures(tab, ".route")[0] == 14 and figures(tab, ".rim")[..2] == [27, 119]

  // This begins on the totals.
  press_mouse(tab, (100.0, 60.0))
  move_mouse(tab, (200.0, 110.0))
  tab.pointer_up()
  move_mouse(tab, (540.0, 350.0))
  expect tab.texts(css(".pool")) == card
  expect settled_moves(tab) == [] and tab.is_disabled("Undo")
}

test "the card stays up while the mouse rests on it or clicks it" {
  set_time_limit(12m)
  tab = open_zoomed(800, 400)
  move_mouse(tab, (700.0, 40.0))
  box = tab.bounding_box(css(".pool"))
  expect box.x < 700.0 < box.x + box.width and box.y < 40.0 < box.y + box.height
  always(
    () => tab.count(css(".pool")) == 1,
    () => {
      tab.press("p")
      wait(2s)
      click_at(tab, (701.0, 41.0))
      wait(1s)
    },
  )
}

// ## The half second after a click on a dialog or a notice

test "a double click on Cancel carves nothing, and leaves the notch before it to be undone" {
  set_time_limit(12m)
  tab = open_paused_at(880, 520)
  click_at(tab, lower_rim)
  tab.click("New hill")
  wait(1s)
  tab.double_click("Cancel")
  expect settled_moves(tab) == [(lower_lip, 24, 12)]
  tab.press("z")
  expect settled_moves(tab) == []
  click_at(tab, lower_rim)
  expect settled_moves(tab) == [(lower_lip, 24, 12)]
}

test "a double click on Start anew leaves the new hill as it grew" {
  set_time_limit(12m)
  tab = open_paused_at(880, 520)
  tab.click("New hill")
  wait(1s)
  tab.double_click("Start anew")
  expect settled_moves(tab) == [] and tab.is_disabled("Undo")
  seed = saved_world(tab).seed
  expect seed != 1 and saved_text(tab) == json.encode(World(seed).to_saved())
}

test "a double click on a notice's Dismiss carves nothing" {
  set_time_limit(12m)
  tab = open_paused_at(880, 520, save: "unreadable")
  tab.double_click("Dismiss")
  expect settled_moves(tab) == [] and not tab.is_visible("Dismiss")
}

// Each way that a click or a tap takes something off the hill, and the key that puts it there.
table Closer | key: Str | label: Str {
  dismiss    | "1"      | "Dismiss"
  cancel     | "n"      | "Cancel"
  back       | "?"      | "Back to the hill"
  backdrop   | "?"      | ""
  start_anew | "n"      | "Start anew"
}

fn close(tab: BrowserTab, closer: Closer, by_finger: Bool = false) {
  tab.press(closer.key)
  wait(1s)
  match (closer, by_finger) {
    (:backdrop, true) => {
      tab.finger_down(css("dialog"), -100.0, 250.0)
      tab.finger_up()
    }
    (:backdrop, false) => {
      tab.point_at(css("dialog"), -100.0, 250.0)
      tab.pointer_down()
      tab.pointer_up()
    }
    (_, true) => tab.tap(closer.label)
    (_, false) => tab.click(closer.label)
  }

  expect tab.count(css("dialog, .alert")) == 0
}

test "whatever a click has closed, a press is on a panel for half a second, and no longer" {
  set_time_limit(36m)
  (device, tab) = (each(Device.mouse, :finger, :keys), open_paused_at(880, 520, save: "unreadable"))
  var pointer = Pointer { tab, device, aim: middle_rim }
  for closer in Closer.all {
    close(tab, closer, by_finger: device == :finger)
    wait(500ms)
    if device != :finger { pointer.move_to(middle_rim) }
    expect tab.count(css(".rim .changed")) == 0
    pointer.press_at(middle_rim)
    wait(1s)
    pointer.move_to((440.0, 284.0))
    pointer.lift()
    expect tab.is_disabled("Undo")
  }

  expect settled_moves(tab) == []
  close(tab, :cancel, by_finger: device == :finger)
  wait(510ms)
  pointer.press_at(middle_rim)
  pointer.lift()
  expect settled_moves(tab).size == 1
}

test "a dialog that a key has closed holds up no press" {
  set_time_limit(12m)
  tab = open_paused_at(880, 520)
  tab.press("n")
  tab.press("escape")
  tab.press("n")
  tab.press_in("Cancel", "enter")
  click_at(tab, lower_rim)
  expect settled_moves(tab) == [(lower_lip, 24, 12)]
}
