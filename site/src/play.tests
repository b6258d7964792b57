// These work the page's controls, and read back its figures.
import shading { vec2 }
import test_tabs { css, wait }
import ./helpers/sights { card_at, open_paused }
import ./helpers/tabs { figures, open_paused_at, released, saved_world }
import ./rules/census { Ledger, Sounding, Survey }
import ./rules/drops { Dye }

with test_tabs

test "the totals are the hill's, and go on adding up at either pace" {
  set_time_limit(12m)
  (tab, ledger, survey) = (open_paused().tab, Ledger(World(1).hill), Survey(World(1).hill))
  expect tab.texts(css(".totals dt")) == ["In pools", "In falls", "Off the hill", "Released"]
  expect figures(tab, ".totals") == [ledger.in_pools, ledger.in_falls, ledger.gone, 7680]
  tab.resize(900, 500)
  expect tab.is_visible(
    "{survey.wet_basins} basins are wet. The largest of {survey.lakes} lakes joins {survey.largest_lake} of them."
  )

  tab.click("Pause")
  wait(5s)
  expect released(tab) == 7680 + 5 * 32
  tab.click("Fast forward")
  wait(5s)
  expect released(tab) == 7680 + 35 * 32
  expect figures(tab, ".totals")[..3].sum() == released(tab)
}

test "a pause ends fast forward, and play then goes on at the usual pace" {
  set_time_limit(12m)
  tab = open_paused_at(880, 520)
  for (key, count) in [("f", 7872), ("p", 7872), ("p", 7904)] {
    tab.press(key)
    wait(1s)
    expect released(tab) == count
  }

  for label in ["Pause", "Fast forward"] { expect tab.attribute(label, "aria-pressed") == "false" }
}

test "the card describes the lake under the pointer, and goes when it's over the sky" {
  set_time_limit(12m)
  (first, sight) = (World(1), open_paused())
  lake = List
      .filled_by(1000, basin => Sounding(first.hill, basin))
      .first_where(pool => pool.basins.size > 3 and pool.basins[0] > 300 and pool.water.gold > 0)
    else panic("there's no such lake")
  dyes = Dye.all.filter(dye => lake.water.count(dye) > 0)
  sight.tab.click("Look")
  sight.point_at(first.terraces.bowls[lake.basins[0]].heart())
  expect sight.tab.texts(css(".pool h2")) == ["A lake of {lake.basins.size} basins"]
  expect sight.tab.texts(css(".pool .water dt")) == dyes.map(dye => "{dye.label}")
  expect figures(sight.tab, ".pool .water") == dyes.map(dye => Int(lake.water.count(dye)))

  // The outlet's ring is white, and seven pixels in radius.
  sight.draw()
  outlet = first.terraces.spout(lake.outlet else panic("each lake has an outlet"))
  expect sight.shade_at(outlet + vec2(7, 0) / sight.scale).brightness() > 250
  sight.point_at(vec2(80, 3))
  expect sight.tab.count(css(".pool")) == 0
}

test "a pinch zooms and carves nothing, and a finger's tap then makes one notch" {
  set_time_limit(12m)
  (first, tab) = (World(1), open_paused().tab)
  lip = first.terraces.lip_near(vec2(70, 30.5), 0.9) else panic("there's a rim here")
  room = Sounding(first.hill, first.terraces.lips[lip].upper).room
  tab.finger_down(css("canvas"), 560.0, 244.0)
  tab.finger_down(css("canvas"), 500.0, 244.0, finger: 2)
  wait(1s)
  tab.finger_up(finger: 2)
  tab.finger_up()
  expect tab.is_visible("A dry basin")
  expect tab.is_visible("{room} drops short of its lowest lip, which is ringed.")

  tab.finger_down(css("canvas"), 560.0, 244.0)
  tab.finger_up()
  var notched = World(1)
  notched.carve(lip, -12)
  less_room = Sounding(notched.hill, first.terraces.lips[lip].upper).room
  expect less_room < room
  expect tab.is_visible("{less_room} drops short of its lowest lip, which is ringed.")

  tab.resize(900, 500)
  expect tab.is_disabled("Zoom out")
  tab.finger_down(css("canvas"), 560.0, 244.0)
  tab.finger_down(css("canvas"), 500.0, 244.0, finger: 2)
  tab.finger_move(css("canvas"), 400.0, 244.0, finger: 2)
  expect not tab.is_disabled("Zoom out")
}

test "a touch that the browser takes away carves nothing" {
  set_time_limit(12m)
  (first, sight) = (World(1), open_paused())
  lip = first.terraces.lip_near(vec2(70, 30.5), 0.9) else panic("there's a rim here")
  room = Sounding(first.hill, first.terraces.lips[lip].upper).room
  sight.tab.finger_down(css("canvas"), 560.0, 244.0)
  sight.tab.cancel_touch()
  wait(1s)
  sight.point_at(vec2(70, 30.5))
  expect sight.tab.is_visible("{room} drops short of its lowest lip, which is ringed.")
}

test "only the mouse's main button carves" {
  set_time_limit(12m)
  sight = open_paused()
  uncarved = card_at(sight, sight.middle)
  sight.tab.right_click(css("canvas"))
  expect card_at(sight, sight.middle) == uncarved
  sight.tap(sight.middle)
  expect card_at(sight, sight.middle) != uncarved
}

// A test's wheel always turns over the middle of its target, wherever the pointer is.
test "the wheel keeps the same basin under it" {
  set_time_limit(12m)
  sight = open_paused()
  (middle, aside) = (card_at(sight, sight.middle), card_at(sight, vec2(66, 20)))
  expect middle.size == 1 and middle != aside
  sight.tab.scroll_by(css("canvas"), 0.0, -200.0)
  expect card_at(sight, sight.middle) == middle and card_at(sight, vec2(66, 20)) != aside
}

test "the wheel zooms in, and a button shows the whole hill again" {
  set_time_limit(12m)
  tab = open_paused().tab
  tab.resize(900, 500)
  tab.scroll_by(css("canvas"), 0.0, -200.0)
  expect not tab.is_disabled("Zoom out")
  tab.click("Show all")
  expect tab.is_disabled("Zoom out")
}

test "a new hill replaces this one only once that's confirmed" {
  set_time_limit(12m)
  sight = open_paused()
  sight.run_for(1s)
  sight.tab.click("New hill")
  sight.tab.click("Cancel")
  expect released(sight.tab) == 7680 + 32
  sight.point_at(vec2(44, 40))
  sight.tab.press("n")
  sight.tab.click("Start anew")
  sight.draw()
  expect released(sight.tab) == 7680
  expect figures(sight.tab, ".totals")[0] != Ledger(World(1).hill).in_pools
}

test "a new hill keeps the view, the tool, Streams and the pace" {
  set_time_limit(12m)
  tab = open_paused_at(880, 520)
  tab.press_in(css("canvas"), "+")
  for label in ["Raise", "Streams", "New hill", "Start anew"] { tab.click(label) }
  wait(2s)
  expect saved_world(tab).seed != 1 and released(tab) == 7680
  for label in ["Raise", "Streams", "Pause"] {
    expect tab.attribute(label, "aria-pressed") == "true"
  }

  expect not tab.is_disabled("Zoom out") and tab.is_disabled("Undo")
}

test "the view, the tools' buttons, the help and the window's size leave the hill as it is" {
  set_time_limit(12m)
  (sight, rim) = (open_paused(), vec2(70, 30.5))
  sight.run_for(1s)
  uncarved = card_at(sight, rim)
  sight.tap(rim)
  notched = card_at(sight, rim)
  expect notched != uncarved

  sight.tab.resize(900, 500)
  for label in ["Zoom in", "Zoom in", "Zoom out", "Show all", "Raise", "Look", "Notch"] {
    sight.tab.click(label)
  }

  for label in ["Help", "Back to the hill"] { sight.tab.click(label) }
  for key in ["+", "left", "-", "0", "2", "3", "1"] { sight.tab.press_in(css("canvas"), key) }
  sight.tab.resize(704, 416)
  wait(1s)
  expect released(sight.tab) == 7712
  expect card_at(sight, rim) == notched
}
