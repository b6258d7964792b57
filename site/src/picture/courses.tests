import shading { Rgb, white }
import ../hand { Hand }
import ../helpers/hills { spot_on }
import ../world { World }
import ./looks { Looks }
import ./tints

test "each route is one unbroken line in its own lane, from its spring to the sea" {
  scene = World(1)
  shown = Outlook(scene, Hand(), true, false)
  all = Courses(shown).bends(scene.terraces)
  for spring, stream in shown.streams {
    var at = scene.terraces.bowls[scene.springs[spring].basin].heart()
    for step in stream.forecast.now.path {
      to = gate(scene.terraces, step.lip)
      expect all.any(
        bend => bend.from == at and bend.to == to and bend.lanes.has(u32(Int(stream.dye) + 1))
      )
      at = to
    }
  }

  expect all.all(bend => bend.lanes == bend.lanes.solid() and not bend.lanes.has(0))
}

test "only a route that would be turned gets a dotted line, and just where it would differ" {
  var scene = World(1), hand = Hand(), turned = 0
  for step in Outlook(scene, hand, true, false).streams[0].forecast.now.path {
    hand.choose(:raise, scene)
    hand.place(scene.terraces.spout(step.lip), scene)
    shown = Outlook(scene, hand, false, true)
    forecast = shown.pointed else panic("a rim is in a basin")
    dotted = Courses(shown).bends(scene.terraces).filter(bend => bend.lanes.has(5))
    after = forecast.after else continue
    if after.spillways() == forecast.now.spillways() {
      expect dotted.is_empty()
    } else {
      (before, lips) = (forecast.now.path.map(next => next.lip), after.path.map(next => next.lip))
      var differing = List<Size>()
      for at, lip in lips {
        is_shared = before.find(lip) is some(place)
          and before[..place].last() == lips[..at].last()
          and after.spillways().has(lip) == forecast.now.spillways().has(lip)
        if not is_shared { differing.push(lip) }
      }

      expect not dotted.is_empty()
      expect Set.of(dotted.map(bend => bend.to.x.to_fixed(3)))
        == Set.of(differing.map(lip => gate(scene.terraces, lip).x.to_fixed(3)))
      turned += 1
    }
  }

  expect turned > 10
}

test "Raise on the highest stream's second spillway dots a short way around, and nothing below it" {
  var scene = World(1), hand = Hand()
  now = Outlook(scene, hand, true, false).streams[0].forecast.now
  hand.choose(:raise, scene)
  hand.place(spot_on(scene, now.spillways()[1]), scene)
  shown = Outlook(scene, hand, true, true)
  after = shown.streams[0].forecast.after else panic("there's a preview")
  expect now.spillways().count(lip => after.spillways().has(lip)) == 32

  // The dots lead from a lip of the old route, by new lips, to the next that the two share.
  dotted = Courses(shown).bends(scene.terraces).filter(bend => bend.lanes != bend.lanes.solid())
  expect dotted.all(bend => bend.to.y < 10)
  gates = now.path.map(step => gate(scene.terraces, step.lip))
  way = dotted.filter(bend => bend.lanes.has(6)).sorted_by(bend => bend.to.y)
  expect way.map(bend => (gates.has(bend.from), gates.has(bend.to)))
    == [(true, false), (false, false), (false, false), (false, true)]
}

test "just the lakes of the routes that are shown are hatched" {
  scene = World(1)
  var painted = Looks(scene)
  shown = Outlook(scene, Hand(), true, false)
  stages = shown.streams.flat_map(stream => stream.forecast.now.stages)
  painted.show_routes(Courses(shown), scene.terraces)
  for id, basin in painted.basins {
    expect (basin.hatching.count() > 0)
      == stages.any(stage => stage.basins.size > 1 and stage.basins.has(id))
  }

  painted.show_routes(Courses(Outlook {}), scene.terraces)
  expect painted.bends.is_empty() and painted.basins.all(basin => basin.hatching.count() == 0)
}

// It runs straight down from (0, 0) to (0, 27), and is drawn with strands one unit wide.
fn straight(shown: Lanes) -> Bend {
  (from, to) = (vec2(0, 0), vec2(0, 27))
  Bend { from, leaving: vec2(0, 9), arriving: vec2(0, 18), to, lanes: shown, to_go: 0 }
}

fn ink_at(bend: Bend, x: F32, y: F32) -> Rgb? {
  color = bend.ink_at(vec2(x, y), 1, 0.01)
  if color.a == 1 { color.rgb() } else { none }
}

test "where routes run together, each color still shows" {
  var together = Lanes.of(none)
  for dye in Dye.all { together.add(Lanes.of(dye)) }
  expect List.filled_by(7, x => ink_at(straight(together), F32(x - 3), 4))
    == [none, some(white)] + Dye.all.map(dye => some(tints.of_dye(dye))) + [none]
}

test "a line has dark edges, and an arrowhead that narrows downstream" {
  line = straight(Lanes.of(none))
  expect ink_at(line, 0.8, 4) is none and line.edge_at(vec2(0.8, 4), 1, 0.01).a == 1
  expect ink_at(line, 1.4, 12) == white and ink_at(line, 1.4, 14.5) is none
}

// Of a hundred points down a line, how many have gold ink.
fn gold_along(bend: Bend, x: F32) -> Int {
  List.filled_by(100, y => ink_at(bend, x, F32(y) / 10)).count(ink => ink == tints.of_dye(:gold))
}

test "a preview's line has gaps, and lies beside the solid one where they run together" {
  var both = Lanes.of(Dye.gold)
  both.add(both.dotted())
  expect gold_along(straight(both), -1) == 100
  expect 40 < gold_along(straight(both), 0.85) < 60
}
