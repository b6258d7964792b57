// These work Undo on the page. The route is the highest spring's.
import json
import shading { vec2 }
import test_tabs { css, wait }
import ./helpers/hills { spot_on }
import ./helpers/landmarks { lake_outlet, lower_lip, lower_rim, upper_rim }
import ./helpers/sights { Sight, open_paused }
import ./helpers/tabs {
  figures, move_mouse, open_paused_at, press_mouse, released, saved_text, saved_world,
  settled_moves,
}
import ./rules/drops { Dye }
import ./rules/routes { route_on }
import ./springs { mouth_height }
import ./world { World }

with test_tabs

fn spillway(place: Int) -> Size {
  first = World(1)
  route_on(first.hill, first.springs[0].basin).spillways()[place - 1]
}

// The height that the card gives for a lip, without its preview.
fn height_of(sight: Sight, lip: Size) -> Int {
  sight.point_at(spot_on(World(1), lip))
  sight.tab.texts(css(".rim dd"))[0].cut(' ').0.to_int() else panic("not a number")
}

fn spillway_count(sight: Sight) -> Int {
  sight.point_at(World(1).mouth(0) + vec2(0, mouth_height))
  figures(sight.tab, ".route")[0]
}

fn tap_lip(sight: Sight, lip: Size) { sight.tap(spot_on(World(1), lip)) }

fn hold_on(sight: Sight, lip: Size) {
  sight.point_at(spot_on(World(1), lip))
  sight.tab.pointer_down()
  wait(2s)
}

// The hill as it's saved two seconds from now.
fn settled(sight: Sight) -> World {
  wait(2s)
  saved_world(sight.tab)
}

fn expect_nothing_to_undo(sight: Sight) {
  before = json.encode(settled(sight).to_saved())
  expect sight.tab.is_disabled("Undo")
  sight.tab.press("z")
  wait(6s)
  expect saved_text(sight.tab) == before
}

test "Undo takes back a stroke, and does nothing before that or again" {
  set_time_limit(12m)
  sight = open_paused()
  expect [1, 2, 3, 4].map(place => World(1).hill.stone.rise(spillway(place))) == [20, 21, 20, 19]
  expect_nothing_to_undo(sight)
  sight.tab.click("Raise")
  tap_lip(sight, spillway(3))
  expect height_of(sight, spillway(3)) == 32 and spillway_count(sight) == 35
  sight.tab.click("Undo")
  expect height_of(sight, spillway(3)) == 20 and spillway_count(sight) == 33
  expect_nothing_to_undo(sight)
  expect released(sight.tab) == 7680
}

test "all the strokes of a held press are taken back, once it's let go" {
  set_time_limit(12m)
  (sight, lip) = (open_paused(), spillway(4))
  hold_on(sight, lip)
  sight.tab.press("z")
  expect sight.tab.is_disabled("Undo") and height_of(sight, lip) == 1
  sight.tab.pointer_up()
  sight.tab.press(each("z", "ctrl+z", "meta+z"))
  expect height_of(sight, lip) == 19
}

test "a drag is one step, and only the last press is taken back" {
  set_time_limit(12m)
  (sight, from, to) = (open_paused(), vec2(35, 26), vec2(35, 29))
  sight.drag(from, to)
  five = settled_moves(sight.tab)
  expect five.size == 5
  sight.tab.press("ctrl+z")
  expect settled_moves(sight.tab) == []

  sight.drag(from, to)
  notched = settled(sight).hill.stone.heights
  sight.tab.click("Raise")
  tap_lip(sight, spillway(3))
  expect settled_moves(sight.tab) == [(spillway(3), 20, 32)] + five
  for _ in 0..2 { sight.tab.press("z") }
  expect settled(sight).hill.stone.heights == notched
}

test "a spring goes back to its basin, and to its color" {
  set_time_limit(12m)
  (first, sight) = (World(1), open_paused())
  sight.point_at(first.mouth(0))
  sight.tab.pointer_down()
  for basin in [100, 300, 500] { sight.point_at(first.terraces.bowls[basin].heart()) }
  sight.tab.pointer_up()
  expect settled(sight).springs[0].basin == 500
  sight.tab.click("Undo")
  expect settled(sight).springs == first.springs

  sight.tap(first.mouth(0))
  expect settled(sight).springs[0].dye == Dye.gold
  sight.tab.click("Undo")
  expect settled(sight).springs == first.springs and first.springs[0].dye == Dye.turquoise
}

test "presses that change nothing are passed over, and the view, the tool and Streams stay" {
  set_time_limit(12m)
  (sight, lip) = (open_paused(), spillway(4))
  hold_on(sight, lip)
  sight.tab.pointer_up()
  tap_lip(sight, lip)
  expect settled(sight).hill.stone.rise(lip) == 1
  sight.tab.press_in(css("canvas"), "+")
  sight.tab.click("Look")
  sight.drag(vec2(44, 26), vec2(34, 20))
  sight.tab.click("Streams")

  // The same basin is at the same place in the window afterward.
  sight.point_at(vec2(50, 30))
  card = sight.tab.texts(css(".pool"))
  sight.tab.click("Undo")
  expect settled(sight).hill.stone.rise(lip) == 19
  sight.point_at(vec2(50, 30))
  expect card.size == 1 and sight.tab.texts(css(".pool")) == card
  for label in ["Look", "Streams", "Pause"] {
    expect sight.tab.attribute(label, "aria-pressed") == "true"
  }
}

test "an undo is saved within two seconds, and there's none after a reload" {
  set_time_limit(12m)
  (sight, lip, undoes) = (open_paused(), spillway(4), each(true, false))
  tap_lip(sight, lip)
  expect settled(sight).hill.stone.rise(lip) == 7
  if undoes {
    sight.tab.press("z")
    expect settled(sight).hill.stone.rise(lip) == 19
  }

  sight.reload_paused()
  expect height_of(sight, lip) == (if undoes { 19 } else { 7 })
  expect_nothing_to_undo(sight)
}

test "a spring that's carried in and out of its own basin is still saved as it goes" {
  set_time_limit(12m)
  (first, sight) = (World(1), open_paused())
  sight.point_at(first.mouth(0))
  sight.tab.pointer_down()
  var saves = Set<Text>()
  for basin in [100, 300, 500, 700] {
    for stop in [basin, first.springs[0].basin] {
      sight.point_at(first.terraces.bowls[stop].heart())
      wait(if stop == basin { 750ms } else { 50ms })
      saves.add(saved_text(sight.tab))
    }
  }

  expect saves.size > 2
}

test "a new hill leaves nothing to take back, unless it's canceled" {
  set_time_limit(12m)
  (sight, lip) = (open_paused(), spillway(4))
  tap_lip(sight, lip)
  for label in ["New hill", "Cancel", "Undo"] { sight.tab.click(label) }
  expect height_of(sight, lip) == 19

  wait(1s)
  tap_lip(sight, lip)
  expect not sight.tab.is_disabled("Undo")
  for label in ["New hill", "Start anew"] { sight.tab.click(label) }
  expect_nothing_to_undo(sight)
  expect saved_text(sight.tab) == json.encode(World(settled(sight).seed).to_saved())
}

test "a lake's drops come back from the sea, the totals add up, and play goes on" {
  set_time_limit(12m)
  sight = open_paused()
  tap_lip(sight, lake_outlet)
  sight.run_for(10s)
  [in_pools, in_falls, gone, all] = figures(sight.tab, ".totals") else panic("there are four")
  sight.tab.click("Undo")
  expect figures(sight.tab, ".totals") == [in_pools + 56, in_falls, gone - 56, all]

  sight.tab.press("p")
  tap_lip(sight, lake_outlet)
  sight.tab.click("Undo")
  wait(1s)
  expect released(sight.tab) == all + 32
}

test "choosing another tool cuts a press short, and it's taken back once it's let go" {
  set_time_limit(12m)
  tab = open_paused_at(880, 520)
  press_mouse(tab, lower_rim)
  wait(250ms)
  tab.press("2")
  wait(2s)
  expect tab.is_disabled("Undo")
  move_mouse(tab, upper_rim)
  tab.pointer_up()
  expect settled_moves(tab) == [(lower_lip, 24, 12)]
  tab.press("z")
  expect settled_moves(tab) == []
}
