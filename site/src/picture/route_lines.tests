// These look for the lines of routes in the page's picture.
import json
import shading { Vec2, vec2 }
import test_tabs { css, wait }
import ../helpers/landmarks { in_a_dry_basin }
import ../helpers/sights { Shade, Sight, open_close_to, open_paused }
import ../helpers/tabs { released, saved_text }
import ../rules/drops { Dye }
import ../rules/routes { Route, route_on }
import ../world { World }
import ./courses { gate }

with test_tabs

// What's seen at each spillway of a route that no water has crossed, and so is otherwise stone.
// Those that another route takes are left out, since the lanes there are off center.
fn dry_spillways(sight: Sight, scene: World, route: Route, others: [Route] = []) -> List<Shade> {
  shades = route.spillways()
    .filter(lip => scene.hill.stains[lip].total() == 0)
    .filter(lip => not others.any(other => other.spillways().has(lip)))
    .map(lip => sight.shade_at(gate(scene.terraces, lip)))
  expect shades.size >= 5
  shades
}

test "S shows each stream in its spring's color, a tap changes that, and a reload hides them" {
  set_time_limit(12m)
  (scene, sight) = (World(1), open_paused())
  streams = scene.springs.map(spring => route_on(scene.hill, spring.basin))
  sight.tab.press("s")
  sight.tap(scene.mouth(0))
  sight.draw_unmarked()
  for (spring, dye) in [(0, Dye.gold), (1, Dye.rose), (4, Dye.rose), (5, Dye.gold)] {
    others = streams.filter(other => other != streams[spring])
    expect dry_spillways(sight, scene, streams[spring], others: others)
      .all(shade => shade.dye() == dye)
  }

  sight.tab.set_gpu_drawing(false)
  sight.reload_paused()
  expect sight.tab.attribute("Streams", "aria-pressed") == "false"
  sight.draw_unmarked()
  expect dry_spillways(sight, scene, streams[0]).all(shade => shade.dye() is none)
}

test "a spring that's being dragged shows its route in its color, with Streams off" {
  set_time_limit(12m)
  (scene, sight) = (World(1), open_paused())
  basin = scene.terraces.nearest_basin(vec2(70, 26))
  route = route_on(scene.hill, basin)
  expect scene.hill.water[basin].total() == 0
  sight.point_at(scene.mouth(2))
  sight.tab.pointer_down()
  sight.point_at(scene.terraces.bowls[basin].heart())
  sight.draw()
  expect dry_spillways(sight, scene, route).all(shade => shade.dye() == Dye.gold)
}

test "a finger draws a basin's route in white, and a tool on its outlet dots the way it would turn" {
  set_time_limit(12m)
  (scene, sight) = (World(1), open_paused())
  basin = scene.terraces.nearest_basin(in_a_dry_basin)
  (route, heart) = (route_on(scene.hill, basin), scene.terraces.bowls[basin].heart())
  var raised = copy scene
  raised.carve(route.stages[0].spillway, 12)
  turned = route_on(raised.hill, basin)

  sight.tab.click("Look")
  sight.tab.finger_down(css("canvas"), F64(heart.x) * 8.0, F64(heart.y) * 8.0)
  sight.tab.finger_up()
  sight.draw()
  expect dry_spillways(sight, scene, route)[1..].all(shade => shade.brightness() > 245)
  expect dry_spillways(sight, scene, turned, others: [route]).all(shade => shade.brightness() > 90)

  // Each spillway falls between two dots, where there's just their dark edging.
  sight.tab.click("Raise")
  sight.point_at(scene.terraces.spout(route.stages[0].spillway) - vec2(0, 0.05))
  sight.draw()
  dotted = dry_spillways(sight, scene, turned, others: [route])
  expect dotted.count(shade => shade.brightness() < 90) > dotted.size / 2
}

test "showing routes and previews changes nothing in the hill or its save" {
  set_time_limit(12m)
  var unwatched = World(1)
  sight = open_paused()
  sight.tab.click("Streams")
  sight.tab.press("p")
  for turn in 0..20 {
    sight.tab.press(if turn % 2 == 0 { "1" } else { "2" })
    sight.point_at(unwatched.terraces.spout(Size(300 + 70 * turn)))
    wait(500ms)
  }

  sight.tab.press("p")
  wait(250ms)
  expect released(sight.tab) == 8000
  for _ in 0..200 { unwatched.tick() }
  expect saved_text(sight.tab) == json.encode(unwatched.to_saved())
}
