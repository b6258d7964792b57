// These open the page on the smallest phone, which is 320 by 568.
import json
import shading { Vec2, vec2 }
import test_tabs { BrowserTab, css, wait }
import ./camera { Camera }
import ./helpers/tabs { open_paused_at }
import ./rules/drops { Drops, Dye }
import ./rules/routes { route_on }
import ./world { SavedWorld, World }

with test_tabs

fn open_phone(saved: SavedWorld) -> BrowserTab {
  open_paused_at(320, 568, save: json.encode(saved), has_touch_screen: true)
}

fn position_of(point: Vec2) -> (F64, F64) {
  var phone = Camera()
  phone.resize(320.0, 568.0)
  shown = phone.in_view()
  share = (point - shown.top_left) / shown.size
  (F64(share.x) * 320.0, F64(share.y) * 568.0)
}

test "the toolbar is one row, and no tool's hint hides the hill's foot" {
  set_time_limit(12m)
  scene = World(1)
  tab = open_phone(scene.to_saved())
  (first, last) = (tab.bounding_box("Notch"), tab.bounding_box("Help"))
  expect first.x > 0.0 and last.x + last.width < 320.0 and last.y < first.y + first.height
  for tool in ["Notch", "Raise", "Look"] {
    tab.click(tool)
    top = tab.bounding_box(css(".hint")).y
    for lip in 0..scene.terraces.lips.size {
      expect position_of(scene.terraces.landing(lip)).1 < top - 20.0
    }
  }

  tab.click("Help")
  expect tab.bounding_box(css("dialog h2")).y > 0.0
}

test "on larger touch screens, the toolbar is still one row, and clear of the zoom's buttons" {
  set_time_limit(12m)
  tab = open_phone(World(1).to_saved())
  for width in [481, 521, 641, 770, 821] {
    tab.resize(width, 568)
    (first, last) = (tab.bounding_box("Notch"), tab.bounding_box("Help"))
    edge = if tab.is_visible("Zoom in") { tab.bounding_box("Zoom in").x } else { F64(width) }
    expect first.x > 0.0 and last.x + last.width < edge and last.y < first.y + first.height
  }
}

test "the fullest card fits, and stays well above the middle of the hill" {
  set_time_limit(12m)
  scene = World(1)
  basin = scene.terraces.nearest_basin(vec2(47.3, 17.1))
  lip = route_on(scene.hill, basin).stages[0].spillway
  var saved = scene.to_saved()
  saved.hill.stains[lip] = Drops { turquoise: 12_345, gold: 12_345, rose: 12_345, indigo: 12_345 }
  for dye in Dye.all {
    saved.hill.water[basin].add(dye, amount: 2)
    saved.hill.released.add(dye, amount: 2)
  }

  tab = open_phone(saved)
  (x, y) = position_of(scene.terraces.spout(lip) - vec2(0, 0.05))
  tab.point_at(css("canvas"), x, y)
  wait(250ms)
  expect tab.count(css(".pool .dye")) == 8 and tab.is_visible("Spillways would stay the same")
  (card, totals) = (tab.bounding_box(css(".pool")), tab.bounding_box(css(".totals")))
  expect card.y + card.height < 210.0
  expect totals.x + totals.width < card.x and card.x + card.width < 320.0
  expect not tab.overflows_horizontally(css(".route"))
}
