// These check that the toolbar, the hint and the card fit each size of window.
import json
import shading { Vec2, vec2 }
import test_tabs { BrowserTab, css, wait }
import ./camera { Camera }
import ./helpers/landmarks { in_a_dry_basin }
import ./helpers/sights { open_paused }
import ./helpers/tabs { open_paused_at }
import ./rules/drops { Drops, Dye }
import ./rules/routes { route_on }
import ./save_format { SavedWorld }
import ./world { World }

with test_tabs

// The smallest phone is 320 by 568.
fn open_phone(saved: SavedWorld) -> BrowserTab {
  open_paused_at(320, 568, save: json.encode(saved), has_touch_screen: true)
}

fn position_of(point: Vec2) -> (F64, F64) {
  var phone = Camera()
  phone.resize(320.0, 568.0)
  shown = phone.in_view()
  share = (point - shown.top_left) / shown.size
  (F64(share.x) * 320.0, F64(share.y) * 568.0)
}

test "on the smallest phone, the toolbar is one row, and no tool's hint hides the hill's foot" {
  set_time_limit(12m)
  scene = World(1)
  tab = open_phone(scene.to_saved())
  (first, last) = (tab.bounding_box("Notch"), tab.bounding_box("Help"))
  expect first.x > 0.0 and last.x + last.width < 320.0 and last.y < first.y + first.height
  for tool in ["Notch", "Raise", "Look"] {
    tab.click(tool)
    top = tab.bounding_box(css(".hint")).y
    for lip in 0..scene.terraces.lips.size {
      expect position_of(scene.terraces.landing(lip)).1 < top - 20.0
    }
  }

  tab.click("Help")
  expect tab.bounding_box(css("dialog h2")).y > 0.0
}

test "on larger touch screens, the toolbar is still one row, and clear of the zoom's buttons" {
  set_time_limit(12m)
  tab = open_phone(World(1).to_saved())
  for width in [481, 521, 641, 770, 821] {
    tab.resize(width, 568)
    (first, last) = (tab.bounding_box("Notch"), tab.bounding_box("Help"))
    edge = if tab.is_visible("Zoom in") { tab.bounding_box("Zoom in").x } else { F64(width) }
    expect first.x > 0.0 and last.x + last.width < edge and last.y < first.y + first.height
  }
}

test "on a phone, the toolbar is one row that fits" {
  set_time_limit(12m)
  tab = open_paused().tab
  for (width, height) in [(360, 740), (320, 568), (481, 800), (568, 320)] {
    tab.resize(width, height)
    (first, last) = (tab.bounding_box("Notch"), tab.bounding_box("Help"))
    expect first.x > 0.0 and last.x + last.width < F64(width) and last.y < first.y + first.height
  }
}

test "in a short, wide window, no tool's hint lies over the hill's foot" {
  set_time_limit(12m)
  (terraces, tab) = (World(1).terraces, open_paused().tab)
  for (width, height) in [(1000, 600), (900, 500), (1280, 720), (1440, 800), (1920, 961)] {
    tab.resize(width, height)
    scale = min(F64(width) / 88.0, F64(height) / 52.0)
    for tool in ["Notch", "Raise", "Look"] {
      tab.click(tool)
      (hint, notch) = (tab.bounding_box(css(".hint")), tab.bounding_box("Notch"))
      expect hint.x > 0.0 and (hint.x + hint.width < notch.x or hint.y + hint.height < notch.y)
      for lip in 0..terraces.lips.size {
        x = F64(width) / 2.0 + F64(terraces.landing(lip).x - 44) * scale
        y = F64(height) / 2.0 + F64(terraces.landing(lip).y - 26) * scale
        expect y < hint.y - 10.0 or x > hint.x + hint.width + 10.0
      }
    }
  }
}

test "the fullest card fits, and stays well above the middle of the hill" {
  set_time_limit(12m)
  scene = World(1)
  basin = scene.terraces.nearest_basin(in_a_dry_basin)
  lip = route_on(scene.hill, basin).stages[0].spillway
  var saved = scene.to_saved()
  saved.hill.stains[lip] = Drops { turquoise: 12_345, gold: 12_345, rose: 12_345, indigo: 12_345 }
  for dye in Dye.all {
    saved.hill.water[basin].add(dye, amount: 2)
    saved.hill.released.add(dye, amount: 2)
  }

  tab = open_phone(saved)
  (x, y) = position_of(scene.terraces.spout(lip) - vec2(0, 0.05))
  tab.point_at(css("canvas"), x, y)
  wait(250ms)
  expect tab.count(css(".pool .dye")) == 8 and tab.is_visible("Spillways would stay the same")
  (card, totals) = (tab.bounding_box(css(".pool")), tab.bounding_box(css(".totals")))
  expect card.y + card.height < 210.0
  expect totals.x + totals.width < card.x and card.x + card.width < 320.0
  expect not tab.overflows_horizontally(css(".route"))
}
