// This follows the example in README.md. If its figures change, change them there too.
import test_tabs { BrowserTab, css, wait }
import ./helpers/landmarks { Spot }
import ./helpers/tabs { click_at, move_mouse, open_paused_at, settled_moves }

with test_tabs

// These are in a window of 1280 by 720. The outlet is that of the spring's lake.
const rightmost_spring: Spot = (949.0, 271.0)
const ringed_outlet: Spot = (906.0, 292.0)
const outlet_lip: Size = 708

fn route(tab: BrowserTab) -> List<Text> { tab.texts(css(".route :is(h3, dd)")) }
fn height(tab: BrowserTab) -> Text { tab.texts(css(".rim dd"))[0] }

test "README.md's example turns a stream and takes that back, if it's begun within half a minute" {
  set_time_limit(24m)
  (delay, tab) = (each(0s, 10s, 30s), open_paused_at(1280, 720))
  tab.press("p")
  wait(delay)
  for key in ["p", "s", "2"] { tab.press(key) }

  move_mouse(tab, rightmost_spring)
  expect tab.is_visible("A lake of 4 basins") and route(tab)[1] == "17" and height(tab) == "20"

  move_mouse(tab, ringed_outlet)
  preview = route(tab)
  expect preview[..2] == ["Its route would turn", "17 → 16"] and preview[2].ends_with(" → 558")
  expect height(tab) == "20 → 32"

  grown = settled_moves(tab)
  click_at(tab, ringed_outlet)
  expect route(tab)[1].starts_with("16 → ") and route(tab)[2].starts_with("558 → ")
  expect height(tab) == "32 → 44" and settled_moves(tab).has((outlet_lip, 20, 32))

  tab.press("z")
  expect route(tab) == preview and height(tab) == "20 → 32" and settled_moves(tab) == grown
}
