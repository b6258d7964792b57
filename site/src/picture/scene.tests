// These open the page, and compare its picture with a world of their own.
import shading { Vec2, vec2 }
import test_tabs
import ../helpers/sights { open_close_to, open_paused, pure_dye }
import ../rules/census
import ../rules/drops { Dye }
import ../springs { mouth_height }
import ../world { World }
import ./droplets { Droplet }

with test_tabs

// Whether the view can be centered here at a close zoom.
fn is_central(point: Vec2) -> Bool { 10 < point.x < 78 and 6 < point.y < 46 }

// The first lip with a wide stretch of rim that passes a test.
fn find_lip(scene: World, suits: fn(Size) -> Bool) -> Size {
  for id, span in scene.terraces.spans {
    if span.right - span.left > 0.6 and is_central(scene.terraces.spout(id)) and suits(id) {
      return id
    }
  }

  panic("the first hill has no such lip")
}

fn wall_height(scene: World, lip: Size) -> F32 {
  scene.terraces.landing(lip).y - scene.terraces.spout(lip).y
}

fn mid_wall(scene: World, lip: Size) -> Vec2 {
  scene.terraces.spout(lip).mix(scene.terraces.landing(lip), 0.5)
}

fn falls_over(scene: World, lip: Size) -> Int {
  scene.hill.falls.count(fall => fall.source == :lip(lip))
}

fn dry_lip(scene: World) -> Size {
  find_lip(
    scene,
    id => wall_height(scene, id) > 0.6
      and scene.hill.water[scene.terraces.lips[id].upper].total() == 0,
  )
}

test "pale stone stands against dark woods, sky and sea, and full basins have their water's color" {
  set_time_limit(12m)
  (scene, sight) = (World(1), open_paused())
  sight.draw()
  for point in [vec2(80, 2), vec2(6, 49), vec2(77, 24)] {
    expect sight.shade_at(point).brightness() < 65
  }

  expect sight.shade_at(vec2(2, 19)).r > 110

  var full = 0
  for basin in 0..1000 by 4 {
    (water, heart) = (scene.hill.water[basin], scene.terraces.bowls[basin].heart())
    if scene.hill.falls.any(fall => fall.into == basin) { continue }
    if scene.springs.any(
      spring => (scene.terraces.bowls[spring.basin].heart() - heart).length() < 3
    ) {
      continue
    }

    if water.total() == 0 {
      shade = sight.shade_at(heart)
      expect shade.dye() is none and shade.brightness() > 120
    } else if pure_dye(water, 16) is some(dye) and not scene.hill.pool_around(basin).is_lake() {
      expect sight.shade_at(heart).dye() == dye
      full += 1
    }
  }

  expect full >= 10
}

test "a drowned rim is under the lake, and comes up as stone when it's raised" {
  set_time_limit(12m)
  scene = World(1)
  lip = find_lip(
    scene,
    id => scene.hill.is_drowned(id)
      and scene.hill.stains[id].total() < 30
      and pure_dye(scene.hill.water[scene.terraces.lips[id].upper], 16) == Dye.gold,
  )
  crest = scene.terraces.spout(lip) - vec2(0, 0.04)
  sight = open_close_to(crest)
  sight.draw_unmarked()
  for point in [crest, mid_wall(scene, lip)] { expect sight.shade_at(point).dye() == Dye.gold }

  sight.tab.click("Raise")
  for _ in 0..3 { sight.tap(crest) }
  sight.draw_unmarked()
  expect sight.shade_at(crest - vec2(0, 0.21)).b > 170
}

test "a spillway that has run dry keeps its stain" {
  set_time_limit(12m)
  scene = World(1)
  lip = find_lip(
    scene,
    id => wall_height(scene, id) > 0.6
      and falls_over(scene, id) == 0
      and pure_dye(scene.hill.stains[id], 200) is not none,
  )
  sight = open_close_to(mid_wall(scene, lip))
  sight.draw_unmarked()
  expect sight.shade_at(sight.middle).dye() == pure_dye(scene.hill.stains[lip], 200)
}

test "a running spillway has a bright stream, with a bead for each drop" {
  set_time_limit(12m)
  scene = World(1)
  lip = find_lip(
    scene,
    id => wall_height(scene, id) > 0.6
      and falls_over(scene, id) == 2
      and pure_dye(scene.hill.stains[id], 50) == Dye.indigo,
  )
  sight = open_close_to(mid_wall(scene, lip))
  sight.draw_unmarked()
  stream = List.filled_by(8, i => sight.shade_at(sight.middle + vec2(0, F32(i - 4) * 0.07)))
  expect stream.count(shade => shade.b > 225) >= 6
  beads = scene.hill.falls
    .filter(fall => fall.source == :lip(lip))
    .map(fall => Droplet(fall, scene.terraces, F32(fall.lands_at - scene.hill.ticks)))
    .filter(bead => bead.splash == 0)
  expect not beads.is_empty()
  for bead in beads {
    expect sight.shade_at(bead.position - 0.022).brightness() > 215
  }
}

test "water that leaves the hill colors the sea" {
  set_time_limit(12m)
  scene = World(1)
  lip = find_lip(scene, id => scene.terraces.lips[id].lower is none and falls_over(scene, id) >= 2)
  sight = open_close_to(scene.terraces.landing(lip))
  sight.draw_unmarked()
  expect sight.shade_at(sight.middle + vec2(0, 0.6)).brightness() > 70
  expect sight.shade_at(sight.middle + vec2(0, 3)).brightness() < 45
}

test "the rim under the tool is marked, a notch is dark, and a raised rim is white" {
  set_time_limit(12m)
  scene = World(1)
  spout = scene.terraces.spout(dry_lip(scene))
  (sight, crest, above) = (open_close_to(spout), spout - vec2(0, 0.04), spout - vec2(0, 0.25))
  sight.draw_unmarked()
  expect 190 < sight.shade_at(crest).brightness() < 245
  expect sight.shade_at(above).brightness() < 225
  expect sight.shade_at(spout + vec2(0, 0.3)).dye() is none

  sight.tab.click("Notch")
  sight.point_at(spout)
  sight.draw()
  expect sight.shade_at(crest).brightness() == 255

  sight.tap(spout)
  sight.draw_unmarked()
  expect sight.shade_at(spout + vec2(0, 0.04)).brightness() < 120

  sight.tab.click("Raise")
  for _ in 0..3 { sight.tap(spout) }
  sight.draw_unmarked()
  expect sight.shade_at(above).brightness() > 245
}

test "a spring that's carried to a dry basin and tapped sends its new color down the hill" {
  set_time_limit(12m)
  scene = World(1)
  basin = scene.terraces.bowls.find_where(bowl => {
    id = scene.terraces.nearest_basin(bowl.heart())
    1.8 < (bowl.heart() - scene.mouth(2)).length() < 3
      and scene.hill.water[id].total() == 0
      and (bowl.heart().y - scene.mouth(2).y).abs() < 1
  }) else panic("no dry basin is near the spring")

  (sight, heart) = (open_close_to(scene.mouth(2)), scene.terraces.bowls[basin].heart())
  cone = scene.mouth(2) + vec2(0.15, 0.35)
  sight.draw_unmarked()
  expect sight.shade_at(scene.mouth(2)).dye() == Dye.gold and sight.shade_at(cone).brightness() < 80
  sight.tab.click("Notch")
  sight.drag(scene.mouth(2), heart)
  sight.tap(heart)
  sight.draw_unmarked()
  expect sight.shade_at(heart - vec2(0, mouth_height)).dye() == Dye.rose
    and sight.shade_at(cone).brightness() > 100

  outlet = census.Sounding(scene.hill, basin).outlet else panic("each basin has an outlet")
  below = scene.terraces.bowls[scene.terraces.lips[outlet].lower else panic("it's inland")]
  expect sight.shade_at(below.heart()).dye() is none
  sight.run_for(6s)
  sight.draw()
  expect sight.shade_at(below.heart()).dye() == Dye.rose

  // That's only a puddle so far, and it goes on to reach the rim.
  x = below.center.x + below.radius.x * 0.4
  by_the_rim = vec2(x, below.front(x) - 0.17)
  expect sight.shade_at(by_the_rim).dye() is none
  sight.run_for(5s)
  sight.draw()
  expect sight.shade_at(by_the_rim).dye() == Dye.rose
}
