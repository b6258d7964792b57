// These press on what lies over the hill, and then read the hill from its save.
import test_tabs { BrowserTab, css, wait }
import ./helpers/devices { Device, Pointer }
import ./helpers/sights { open_paused }
import ./helpers/tabs { click_at, saved_world, settled_moves }
import ./world { World }

with test_tabs

// The hill fills the window, so there are rims behind every panel.
fn open_zoomed(width: Int, height: Int) -> BrowserTab {
  tab = open_paused().tab
  tab.resize(width, height)
  wait(500ms)
  for _ in 0..2 { tab.press_in(css("canvas"), "+") }
  tab
}

fn has_first_springs(tab: BrowserTab) -> Bool { saved_world(tab).springs == World(1).springs }

test "a click on the totals, the card or the hint carves nothing, and one in plain view does" {
  set_time_limit(12m)
  tab = open_zoomed(1280, 720)
  hint = tab.bounding_box(css(".hint"))
  on_hint = (hint.x + hint.width / 2.0, hint.y + hint.height / 2.0)
  for (x, y) in [(120.0, 80.0), (1150.0, 80.0), on_hint] { click_at(tab, x, y) }
  tab.point_at(css("canvas"), 120.0, 80.0)
  tab.pointer_down()
  wait(2s)
  tab.point_at(css("canvas"), 640.0, 360.0)
  tab.pointer_up()
  expect settled_moves(tab) == [] and has_first_springs(tab)

  click_at(tab, 640.0, 360.0)
  expect settled_moves(tab) == [(991, 27, 15)] and has_first_springs(tab)
}

test "in a short, wide window, no tool's hint lies over the hill's foot" {
  set_time_limit(12m)
  (terraces, tab) = (World(1).terraces, open_paused().tab)
  for (width, height) in [(1000, 600), (900, 500), (1280, 720), (1440, 800), (1920, 961)] {
    tab.resize(width, height)
    scale = min(F64(width) / 88.0, F64(height) / 52.0)
    for tool in ["Notch", "Raise", "Look"] {
      tab.click(tool)
      (hint, notch) = (tab.bounding_box(css(".hint")), tab.bounding_box("Notch"))
      expect hint.x > 0.0 and (hint.x + hint.width < notch.x or hint.y + hint.height < notch.y)
      for lip in 0..terraces.lips.size {
        x = F64(width) / 2.0 + F64(terraces.landing(lip).x - 44) * scale
        y = F64(height) / 2.0 + F64(terraces.landing(lip).y - 26) * scale
        expect y < hint.y - 10.0 or x > hint.x + hint.width + 10.0
      }
    }
  }
}

test "a tap on a phone's hint carves nothing" {
  set_time_limit(12m)
  tab = open_zoomed(320, 568)
  hint = tab.bounding_box(css(".hint"))
  tab.finger_down(css("canvas"), 160.0, hint.y + hint.height / 2.0)
  tab.finger_up()
  expect settled_moves(tab) == [] and has_first_springs(tab)
}

test "no pointer changes the hill from any panel, though it's held and then dragged off" {
  set_time_limit(48m)
  (device, tab) = (each(Device.mouse, :finger, :keys), open_zoomed(800, 400))
  var pointer = Pointer { tab, device, aim: (400.0, 200.0) }

  // This brings up a notice and the card.
  tab.set_storage_full(true)
  tab.press("3")
  pointer.press_at(392.0, 160.0)
  pointer.lift()
  wait(5s)

  // The mouse and a finger stop at the others, and never reach the canvas.
  var panels: List<Text> = [".totals", ".pool", ".hint"]
  if device == :keys {
    panels += [".alert", "footer .panel", `[aria-label="Zoom in"]`]
  }

  for turn, panel in panels {
    tab.press(if turn % 2 == 0 { "1" } else { "2" })
    box = tab.bounding_box(css(panel))
    (x, y) = (box.x + box.width / 2.0, box.y + min(box.height / 2.0, 30.0))
    pointer.press_at(x, y)
    pointer.lift()
    pointer.press_at(x, y)
    wait(1s)
    pointer.move_to(x, if y < 200.0 { 200.0 } else { 232.0 })
    wait(1s)
    pointer.lift()
  }

  tab.set_storage_full(false)
  wait(5s)
  expect settled_moves(tab) == [] and has_first_springs(tab)

  // A drag that begins on the hill still carves, even where it passes under a panel.
  pointer.press_at(120.0, 224.0)
  pointer.move_to(120.0, 40.0)
  pointer.lift()
  expect settled_moves(tab).size > 4 and has_first_springs(tab)
}

test "the card stays up while the mouse rests on it or clicks it" {
  set_time_limit(12m)
  tab = open_zoomed(800, 400)
  tab.point_at(css("canvas"), 700.0, 40.0)
  box = tab.bounding_box(css(".pool"))
  expect box.x < 700.0 < box.x + box.width and box.y < 40.0 < box.y + box.height
  always(
    () => tab.count(css(".pool")) == 1,
    () => {
      tab.press("p")
      wait(2s)
      click_at(tab, 701.0, 41.0)
      wait(1s)
    },
  )
}
