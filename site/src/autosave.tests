// These leave the page and come back, and look at what the browser has kept in between.
import json
import shading { vec2 }
import test_tabs { BrowserTab, css, open_blank_tab, open_tab, wait }
import ./helpers/sights { Sight, card_at, open_paused }
import ./helpers/tabs { figures, released, saved_moves, saved_text, saved_world }
import ./turns { Turn }
import ./world { World }

with test_tabs

const first_totals: List<Int> = [5934, 417, 1329, 7680]
const growth_switch = "Running water slowly builds up its spillways"
const loss_notice = "The saved hill couldn't be opened, so the first hill has taken its place."

const failure_notice =
  "The hill isn't being saved. The browser's storage may be full or switched off."

const older_notice =
  "This hill is no longer saved, because the page has been opened in another tab."

// Two rims of the first hill, and what one stroke does to each: its lip, and its rise before and
// after.
const rim = vec2(70, 31)
const other_rim = vec2(30, 30)
const rim_notched: (Size, Int, Int) = (1354, 24, 12)
const other_rim_raised: (Size, Int, Int) = (1075, 21, 33)

fn totals(tab: BrowserTab) -> List<Int> { figures(tab, ".totals") }

test "a hill that was only watched comes back, and goes on from there" {
  set_time_limit(12m)
  sight = open_paused()
  expect totals(sight.tab) == first_totals
  sight.run_for(5s)
  before = totals(sight.tab)
  expect saved_world(sight.tab).hill.released.total() == 7840
  sight.reload_paused()
  expect sight.tab.browser_messages().is_empty()
  expect totals(sight.tab) == before and released(sight.tab) == 7840

  sight.run_for(5s)
  expect released(sight.tab) == 8000 and totals(sight.tab)[..3].sum() == 8000

  // It's the very hill that there would have been with no reload.
  var unbroken = World(1)
  for _ in 0..200 { unbroken.tick() }
  expect saved_text(sight.tab) == json.encode(unbroken.to_saved())
}

test "each change by a tool or the switch is saved within two seconds, and comes back" {
  set_time_limit(12m)
  (first, sight) = (World(1), open_paused())
  sight.tap(rim)
  wait(2s)
  expect saved_moves(sight.tab).has(rim_notched)
  sight.tab.click("Raise")
  sight.tap(other_rim)
  wait(2s)
  expect saved_moves(sight.tab).has(other_rim_raised)
  sight.drag(first.mouth(5), first.terraces.bowls[500].heart())
  wait(2s)
  expect saved_world(sight.tab).springs[5].basin == 500
  sight.tap(first.mouth(6))
  wait(2s)
  expect saved_world(sight.tab).springs[6].dye == :turquoise
  for label in ["Help", growth_switch, "Back to the hill"] { sight.tab.click(label) }
  wait(2s)
  expect not saved_world(sight.tab).grows_crust

  places = [rim, other_rim, first.mouth(2), first.mouth(5), first.mouth(6)]
  (saved, cards) = (saved_text(sight.tab), places.map(place => card_at(sight, place)))
  sight.reload_paused()
  expect sight.tab.browser_messages().is_empty()
  expect sight.tab.attribute("Notch", "aria-pressed") == "true"

  // The card previews the tool's stroke, so it's read with the same tool.
  sight.tab.click("Raise")
  expect places.map(place => card_at(sight, place)) == cards
  sight.tab.click("Help")
  expect not sight.tab.is_checked(growth_switch)

  // What it saves now is what it holds now.
  sight.tab.store(:local, "hill", none)
  sight.tab.hide()
  expect saved_text(sight.tab) == saved
}

test "a tool that's held down is saved as it goes" {
  set_time_limit(12m)
  sight = open_paused()
  sight.tab.click("Raise")
  sight.point_at(rim)
  sight.tab.pointer_down()
  wait(2s)
  expect saved_moves(sight.tab).any(((lip, was, now)) => lip == rim_notched.0 and now >= was + 12)
}

test "a running hill is saved every ten seconds, and as its tab is hidden or reloaded" {
  set_time_limit(12m)
  sight = open_paused()
  sight.tab.press("p")
  for _ in 0..8 {
    wait(3s)
    expect saved_world(sight.tab).hill.released.total() >= released(sight.tab) - 10 * 32
  }

  sight.tab.hide()
  at_hiding = released(sight.tab)
  expect saved_world(sight.tab).hill.released.total() == at_hiding

  // No time passes while it's hidden.
  wait(1m)
  sight.tab.show()
  expect released(sight.tab) == at_hiding
  wait(2s)
  before = totals(sight.tab)
  sight.reload_paused()
  expect totals(sight.tab) == before and released(sight.tab) > at_hiding
}

test "a new hill replaces the saved one once that's confirmed, and not if it's canceled" {
  set_time_limit(12m)
  sight = open_paused()
  for label in ["New hill", "Start anew"] { sight.tab.click(label) }
  wait(2s)
  (saved, shown) = (saved_text(sight.tab), totals(sight.tab))
  expect saved == json.encode(World(saved_world(sight.tab).seed).to_saved())
  expect shown != first_totals and released(sight.tab) == 7680
  sight.reload_paused()
  expect totals(sight.tab) == shown

  for label in ["New hill", "Cancel"] { sight.tab.click(label) }
  sight.reload_paused()
  expect totals(sight.tab) == shown and saved_text(sight.tab) == saved
}

fn open_with_save(text: Str) -> BrowserTab {
  tab = open_blank_tab()
  tab.store(:local, "hill", text)
  tab.visit("/")
  tab
}

test "a sound save is opened without a word" {
  tab = open_with_save(json.encode(World(2).to_saved()))
  expect totals(tab) != first_totals and tab.count(css("footer .alert")) == 0
}

type Damage = cut_off | empty | extra_drop | lost_spring | tall_lip | unknown_color

fn damaged_save(damage: Damage) -> Text {
  var saved = World(2).to_saved()
  sound = json.encode(saved)
  match damage {
    :cut_off => return sound.first_bytes(sound.size / 2)
    :empty => return ""
    :unknown_color => return sound.replace(`"rose"`, `"ruby"`)
    :extra_drop => saved.hill.water[300].gold += 1
    :lost_spring => saved.springs[2].basin = 1000
    :tall_lip => saved.hill.heights[900] += 96
  }

  json.encode(saved)
}

test "a damaged save gives way to the first hill, and the page says so" {
  set_time_limit(4m)
  tab = open_with_save(damaged_save(Damage.all[each(0..Damage.all.size)]))
  wait(1m)
  expect tab.is_visible(loss_notice) and totals(tab) == first_totals
  tab.click("Dismiss")
  expect not tab.is_visible(loss_notice)
  tab.reload()
  expect not tab.is_visible(loss_notice) and totals(tab) == first_totals
}

test "a damaged save is left alone until the tab has been seen" {
  (tab, damaged) = (open_blank_tab(), damaged_save(:cut_off))
  tab.store(:local, "hill", damaged)
  tab.hide()
  tab.visit("/")
  wait(1m)
  expect saved_text(tab) == damaged
  tab.show()
  expect tab.is_visible(loss_notice) and saved_world(tab).seed == 1
}

test "with the storage full, the page says so, and the browser asks only before an edited hill is left" {
  set_time_limit(12m)
  sight = open_paused()
  sight.tab.set_storage_full(true)
  sight.run_for(1s)
  expect sight.tab.is_visible(failure_notice) and released(sight.tab) == 7712
  sight.reload_paused()
  expect sight.tab.browser_messages().is_empty()

  sight.tap(rim)
  sight.tab.reload()
  expect sight.tab.browser_messages() == ["Leave site?"]
}

test "a notch that couldn't be saved is saved once there's room" {
  set_time_limit(12m)
  sight = open_paused()
  sight.tab.set_storage_full(true)
  expect not sight.tab.is_visible(failure_notice)
  sight.tap(rim)
  wait(2s)
  expect sight.tab.is_visible(failure_notice) and saved_moves(sight.tab) == []

  sight.tab.set_storage_full(false)
  sight.tab.press("p")
  wait(10s)
  expect not sight.tab.is_visible(failure_notice)
  sight.reload_paused()
  expect sight.tab.browser_messages().is_empty() and saved_moves(sight.tab).has(rim_notched)
}

test "the page keeps trying to save while it's paused or hidden" {
  tab = open_tab("/")
  tab.set_storage_full(true)
  for label in ["Pause", "Help", growth_switch, "Back to the hill"] { tab.click(label) }
  if each(false, true) { tab.hide() }
  wait(1m)
  expect tab.is_visible(failure_notice) and saved_world(tab).grows_crust
  tab.set_storage_full(false)
  wait(10s)
  expect not tab.is_visible(failure_notice) and not saved_world(tab).grows_crust
}

test "of two tabs, the newer does the saving, and the older plays on and says so" {
  set_time_limit(12m)
  older = open_paused()
  older.tap(rim)
  wait(2s)
  notched = card_at(older, rim)
  expect not older.tab.is_visible(older_notice)

  newer = open_paused()
  expect card_at(newer, rim) == notched
  newer.tab.click("Raise")
  newer.tap(other_rim)
  newer.run_for(1s)
  shown = totals(newer.tab)
  expect older.tab.is_visible(older_notice) and not newer.tab.is_visible(older_notice)

  newer.tab.hide()
  older.run_for(30s)
  expect released(older.tab) == 7680 + 30 * 32
  newer.tab.close()
  expect older.tab.browser_messages().is_empty()
  older.reload_paused()
  expect older.tab.browser_messages() == ["Leave site?"]
  older.tab.close()

  tab = open_paused().tab
  expect totals(tab) == shown
  expect saved_moves(tab).has(rim_notched) and saved_moves(tab).has(other_rim_raised)
}

// Gives a tab a hill of its own, and returns that hill's totals.
fn start_anew(tab: BrowserTab) -> List<Int> {
  for label in ["New hill", "Start anew"] { tab.click(label) }
  totals(tab)
}

test "an older tab never saves again, though the newer one has closed" {
  set_time_limit(4m)
  (older, newer) = (open_tab("/"), open_tab("/"))
  kept = start_anew(newer)
  newer.close()
  expect start_anew(older) != kept
  wait(1m)
  older.reload()
  expect older.browser_messages().is_empty()
  expect totals(older) == kept and not older.is_visible(older_notice)
}

test "a tab that didn't hear a newer one open still leaves its hill alone" {
  tab = open_tab("/")
  newer = Turn { opened_at: Clock.now().ms() + 60_000, lot: 0 }
  tab.store(:local, "turn", json.encode(newer), is_heard: false)
  tab.store(:local, "hill", "the newer tab's hill", is_heard: false)
  tab.hide()
  expect saved_text(tab) == "the newer tab's hill" and tab.is_visible(older_notice)
}

test "of tabs that were opened while the storage was full, the last does the saving" {
  set_time_limit(4m)
  var tabs: List<BrowserTab> = [open_tab("/")], kept = List<Int>()
  tabs[0].set_storage_full(true)
  for _ in 0..3 {
    wait(2s)
    tabs.push(open_tab("/"))
    kept = start_anew(tabs[tabs.size - 1])
  }

  tabs[0].set_storage_full(false)
  wait(10s)
  expect tabs.map(tab => tab.is_visible(older_notice)) == [true, true, true, false]
  for tab in reverse tabs { tab.close() }
  expect totals(open_tab("/")) == kept
}

test "a turn that's damaged, or from a clock that was far ahead, doesn't stop the saving" {
  tab = open_blank_tab()
  ahead = Turn { opened_at: each(Clock.now().ms() * 2, Int.max_value()), lot: 0 }
  tab.store(:local, "turn", json.encode(ahead).first_bytes(each(9, 99)))
  tab.visit("/")
  expect tab.count(css("footer .alert")) == 0 and saved_world(tab).seed == 1
}
