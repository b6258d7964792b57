import random
import shading { Vec2, vec2 }
import ./hand { Tool }
import ./rules/routes { Route, route_on }
import ./world { ticks_per_second }

const rim = vec2(70, 30.5)

fn hovering(tool: Tool, point: Vec2, scene: World) -> Hand {
  var hand = Hand()
  hand.choose(tool, scene)
  hand.place(point, scene)
  hand
}

fn stream_routes(scene: World) -> List<Route> {
  Outlook(scene, Hand(), true, false).streams.map(stream => stream.forecast.now)
}

test "the first hill's streams have 141 spillways, and those are the ones that drops come to use" {
  set_time_limit(4m)
  var scene = World(1)
  shown = stream_routes(scene)
  expect [0, 2, 7].map(spring => shown[spring].stages.size) == [33, 27, 11]
  spillways = Set.of(shown.flat_map(route => route.spillways()))
  expect spillways.size == 141
  expect spillways.count(lip => scene.terraces.lips[lip].lower is none) == 5

  scene.grows_crust = false
  for _ in 0..9 * 60 * ticks_per_second { scene.tick() }
  steady = stream_routes(scene)
  expect steady.map(route => (route.spillways(), route.room))
    == shown.map(route => (route.spillways(), 0))
  var crossed = Set<Size>()
  for _ in 0..60 * ticks_per_second {
    scene.tick()
    for lip in scene.hill.just_crossed() { crossed.add(lip) }

    // A steady stream's route doesn't flicker.
    expect stream_routes(scene) == steady
  }

  expect crossed == spillways
}

test "routes keep up with the growth of spillways" {
  var scene = World(1)
  before = stream_routes(scene)
  for _ in 0..60 * ticks_per_second { scene.tick() }
  expect stream_routes(scene) == scene.springs.map(spring => route_on(scene.hill, spring.basin))
  expect stream_routes(scene)[0].spillways() != before[0].spillways()
}

test "any tool shows the route of the basin that it points at, and the sky has none" {
  (scene, tool) = (World(1), each(Tool.notch, :raise, :look))
  pointed = Outlook(scene, hovering(tool, scene.terraces.bowls[500].heart(), scene), false, true)
  expect pointed.pointed?.now == route_on(scene.hill, 500) and pointed.streams.is_empty()
  expect Outlook(scene, hovering(tool, vec2(80, 3), scene), false, true) == Outlook {}
}

test "a spring that's carried shows its route from each basin, with Streams off" {
  var scene = World(1), hand = Hand()
  hand.press(scene.mouth(1), scene)
  for basin in [500, 700] {
    hand.move(scene.terraces.bowls[basin].heart(), edit scene)
    forecast = Forecast { now: route_on(scene.hill, Size(basin)), after: none }
    expect Outlook(scene, hand, false, true).streams == [Stream { dye: :rose, forecast }]
    expect Outlook(scene, hand, true, true).streams.size == 8
  }

  hand.lift(false, edit scene)
  expect Outlook(scene, hand, false, true).streams.is_empty()
}

fn has_preview(scene: World, hand: Hand, can_press: Bool) -> Bool {
  shown = Outlook(scene, hand, true, can_press)
  forecasts = shown.streams.map(stream => stream.forecast) + [shown.pointed else panic("no basin")]
  expect forecasts.all(forecast => (forecast.after is none) == (shown.new_rise is none))
  shown.new_rise is not none
}

test "there's a preview only where the tool would carve" {
  var scene = World(1), hand = hovering(:notch, rim, scene)
  expect has_preview(scene, hand, true) and not has_preview(scene, hand, false)
  expect not has_preview(scene, hovering(:look, rim, scene), true)
  expect not has_preview(scene, hovering(:notch, scene.mouth(5), scene), true)

  // A tool that's already down goes on carving under a panel.
  hand.press(rim, scene)
  expect has_preview(scene, hand, false)
}

test "a rim that's at its limit has no preview for the tool that can't move it" {
  (tool, other) = each((Tool.notch, Tool.raise), (Tool.raise, Tool.notch))
  var scene = World(1), hand = hovering(tool, rim, scene)
  hand.press(rim, scene)
  for _ in 0..8 { hand.pass_time(0.5, edit scene) }
  expect not has_preview(scene, hand, true)
  expect has_preview(scene, hovering(other, rim, scene), true)
}

test "each stroke of a held tool gives just the routes that were previewed" (seed: Int) {
  set_time_limit(4m)
  var scene = World(1), rng = random.new(seed)
  for _ in 0..3 {
    path = stream_routes(scene)[rng.below(8)].path
    rims = scene.hill.stone.rims[path[rng.below(path.size)].basin]
    point = scene.terraces.spout(rims[rng.below(rims.size)])
    var hand = hovering(Tool.all[rng.below(2)], point, scene)
    for stroke in 0..2 {
      before = Outlook(scene, hand, true, true)
      if stroke == 0 { hand.press(point, scene) }
      hand.pass_time(0.5, edit scene)
      after = Outlook(scene, hand, true, true)
      expect after.streams.map(stream => stream.forecast.now)
        == before.streams.map(stream => stream.forecast.after else stream.forecast.now)
      expect after.pointed?.now == before.pointed.map(found => found.after else found.now)
      if before.new_rise is some(rise) {
        expect hand.lip is some(lip) and scene.hill.stone.rise(lip) == rise
      }
    }

    scene.tick()
  }
}
