// These read a route, a rim and a preview from the card.
import shading { Vec2, vec2 }
import test_tabs { BrowserTab, css, wait }
import ./helpers/landmarks { in_a_dry_basin }
import ./helpers/sights { open_paused }
import ./helpers/tabs { figures }
import ./rules/census { Sounding }
import ./rules/drops { Dye }
import ./rules/routes { route_on }
import ./world { World }

with test_tabs

fn part(tab: BrowserTab, name: Str) -> List<Text> { tab.texts(css(".pool .{name} :is(h3, dd)")) }

test "the card gives a basin's route, and the height and the stain of its outlet" {
  set_time_limit(12m)
  (scene, sight) = (World(1), open_paused())
  sight.tab.click("Look")
  for (spring, spillways) in [(0, 33), (2, 27), (7, 11)] {
    basin = scene.springs[spring].basin
    outlet = Sounding(scene.hill, basin).outlet else panic("each basin has an outlet")
    (room, stain) = (route_on(scene.hill, basin).room, scene.hill.stains[outlet])
    dyes = Dye.all.filter(dye => stain.count(dye) > 0)
    sight.point_at(scene.terraces.bowls[basin].heart())
    expect part(sight.tab, "route") == ["Its route to the sea", "{spillways}", room.with_commas()]
    expect sight.tab.texts(css(".rim h3")) == ["Its outlet"]
    expect sight.tab.texts(css(".rim dt")) == ["Height", "Stain"] + dyes.map(dye => "{dye.label}")
    expect figures(sight.tab, ".rim")
      == [scene.hill.stone.rise(outlet), stain.total()] + dyes.map(dye => Int(stain.count(dye)))
  }
}

// A dry basin's outlet, and a point of the basin that's beside it.
fn dry_outlet(scene: World) -> (Size, Size, Vec2) {
  basin = scene.terraces.nearest_basin(in_a_dry_basin)
  lip = route_on(scene.hill, basin).stages[0].spillway
  (basin, lip, scene.terraces.spout(lip) - vec2(0, 0.05))
}

test "the card previews a stroke, which then gives just those figures" {
  set_time_limit(12m)
  var scene = World(1)
  (sight, (basin, lip, point)) = (open_paused(), dry_outlet(scene))
  for (tool, change, verdict) in [
    ("Notch", -12, "Spillways would stay the same"),
    ("Raise", 12, "Spillways would stay the same"),
    ("Raise", 12, "Its route would turn"),
  ] {
    (rise, now) = (scene.hill.stone.rise(lip), route_on(scene.hill, basin))
    scene.carve(lip, change)
    after = route_on(scene.hill, basin)
    sight.tab.click(tool)
    sight.point_at(point)
    expect part(sight.tab, "route") == [
      "{verdict}",
      "{now.stages.size} → {after.stages.size}",
      "{now.room.with_commas()} → {after.room.with_commas()}",
    ]
    expect part(sight.tab, "rim") == ["The rim under the tool", "{rise} → {rise + change}", "0"]
    sight.tap(point)
    expect part(sight.tab, "route")[2].starts_with("{after.room.with_commas()} → ")
  }
}

test "a tool that reaches a rim from the sea has a card for just that" {
  set_time_limit(12m)
  (scene, sight) = (World(1), open_paused())
  lip = route_on(scene.hill, scene.springs[7].basin).spillways()[10]
  sight.point_at(scene.terraces.landing(lip) + vec2(0, 0.4))
  rise = scene.hill.stone.rise(lip)
  expect sight.tab.texts(css(".pool :is(h2, h3)")) == ["The rim under the tool"]
  expect part(sight.tab, "rim")[1] == "{rise} → {rise - 12}"
}

fn is_previewing(tab: BrowserTab) -> Bool { tab.count(css(".rim .changed")) == 1 }

test "there's no preview on a panel or once a finger has lifted, and the card keeps its size" {
  set_time_limit(12m)
  tab = open_paused().tab
  for _ in 0..2 { tab.press_in(css("canvas"), "+") }
  tab.point_at(css("canvas"), 300.0, 40.0)
  expect is_previewing(tab)
  tab.point_at(css("canvas"), 100.0, 40.0)
  expect not is_previewing(tab) and tab.is_visible("The rim under the tool")

  // A tool that's already down still carves there.
  tab.press("2")
  tab.point_at(css("canvas"), 300.0, 40.0)
  tab.pointer_down()
  tab.point_at(css("canvas"), 100.0, 40.0)
  wait(250ms)
  expect is_previewing(tab)
  size = tab.bounding_box(css(".pool"))
  tab.pointer_up()
  wait(250ms)
  expect not is_previewing(tab) and tab.bounding_box(css(".pool")) == size

  tab.finger_down(css("canvas"), 300.0, 200.0)
  tab.finger_up()
  wait(250ms)
  expect not is_previewing(tab) and tab.is_visible("Its route to the sea")
}
