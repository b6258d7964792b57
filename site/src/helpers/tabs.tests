// Opens the page, works its mouse, and reads its figures and its save.
import json
import test_tabs { BrowserTab, css, open_blank_tab, wait }
import ../save_format { SavedWorld }
import ../world { World }
import ./hills { moved_lips }
import ./landmarks { Spot }

// The page is paused before its first tick, so it shows just what `World(1)` or its save holds.
pub fn open_paused_at(
  across: Int,
  down: Int,
  browser: Str = "tab",
  save: Str? = none,
  has_touch_screen: Bool = false,
) -> BrowserTab {
  tab = open_blank_tab(browser: browser)
  tab.add_gpu()
  if has_touch_screen { tab.add_touch_screen() }
  tab.resize(across, down)
  if save is not none { tab.store(:local, "hill", save) }
  tab.set_frame_rate(4)
  tab.set_gpu_drawing(false)
  tab.visit("/")
  tab.click("Pause")
  wait(500ms)
  tab
}

pub fn figures(tab: BrowserTab, panel: Str) -> List<Int> {
  tab.texts(css("{panel} dd"))
    .map(text => text.replace(",", "").to_int() else panic("not a number"))
}

pub fn released(tab: BrowserTab) -> Int { figures(tab, ".totals")[3] }

pub fn saved_text(tab: BrowserTab) -> Text {
  tab.stored(:local, "hill") else panic("nothing is saved")
}

pub fn saved_world(tab: BrowserTab) -> World {
  World.restore(json.decode_saved<SavedWorld>(saved_text(tab))) else panic("the save is unsound")
}

pub fn move_mouse(tab: BrowserTab, spot: Spot) { tab.point_at(css("canvas"), spot.0, spot.1) }

pub fn press_mouse(tab: BrowserTab, spot: Spot) {
  move_mouse(tab, spot)
  tab.pointer_down()
}

pub fn click_at(tab: BrowserTab, spot: Spot) {
  press_mouse(tab, spot)
  tab.pointer_up()
}

// The lips of the saved hill that aren't as its seed laid them out.
pub fn saved_moves(tab: BrowserTab) -> List<(Size, Int, Int)> {
  kept = saved_world(tab)
  moved_lips(World(kept.seed), kept)
}

// The same, once the page has had the two seconds that it may take to save a change.
pub fn settled_moves(tab: BrowserTab) -> List<(Size, Int, Int)> {
  wait(2s)
  saved_moves(tab)
}
