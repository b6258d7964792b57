// Helpers for tests that look at the page's picture, its figures and its save.
import json
import shading { Vec2, vec2 }
import test_tabs { BrowserTab, css, open_blank_tab, wait }
import ./rules/drops { Drops, Dye }
import ./world { SavedWorld, World }

const width = 704
const height = 416

// A tab whose window shows the picture's point `middle` at its center, at `scale` pixels to a unit.
// These are worked out here, so that a slip in the page's camera shows.
pub data Sight { tab: BrowserTab, middle: Vec2 = vec2(44, 26), scale: F32 = 8 }

// The page is paused before its first tick, so it shows just what `World(1)` or its save holds.
pub fn open_paused(browser: Str = "tab") -> Sight {
  Sight { tab: open_paused_at(width, height, browser: browser) }
}

pub fn open_paused_at(
  across: Int,
  down: Int,
  browser: Str = "tab",
  save: Str? = none,
) -> BrowserTab {
  tab = open_blank_tab(browser: browser)
  tab.add_gpu()
  tab.resize(across, down)
  if save is not none { tab.store(:local, "hill", save) }
  tab.set_frame_rate(4)
  tab.set_gpu_drawing(false)
  tab.visit("/")
  tab.click("Pause")
  wait(500ms)
  tab
}

pub fn Sight.reload_paused(self) {
  @tab.reload()
  @tab.click("Pause")
  wait(500ms)
}

// Zooms in eight times, and drags a point to the center.
pub fn open_close_to(point: Vec2) -> Sight {
  sight = Sight { ..open_paused(), scale: 64 }
  for _ in 0..3 { sight.tab.press_in(css("canvas"), "+") }
  sight.tab.click("Look")
  var left = point - sight.middle
  while left.length() > 0.001 {
    step = if left.length() > 3 { left.normalize_or_zero() * 2.5 } else { left }
    sight.drag(sight.middle, sight.middle - step)
    left -= step
  }

  Sight { ..sight, middle: point }
}

fn Sight.position_of(self, point: Vec2) -> (F64, F64) {
  at = (point - @middle) * @scale + vec2(width, height) / 2
  (F64(at.x), F64(at.y))
}

pub fn Sight.point_at(self, point: Vec2) {
  @tab.set_gpu_drawing(false)
  (x, y) = @position_of(point)
  @tab.point_at(css("canvas"), x, y)
}

pub fn Sight.drag(self, from: Vec2, to: Vec2) {
  @point_at(from)
  @tab.pointer_down()
  @point_at(to)
  @tab.pointer_up()
}

pub fn Sight.tap(self, point: Vec2) { @drag(point, point) }

// The software GPU is slow, so it draws only when it's asked to.
pub fn Sight.draw(self) {
  @tab.set_gpu_drawing(false)
  wait(1s)
  @tab.set_gpu_drawing(true)
  wait(250ms)
}

// The same, with the pointer off the picture.
pub fn Sight.draw_unmarked(self) {
  @tab.hover("Look")
  @draw()
}

pub fn Sight.run_for(self, time: Duration) {
  @tab.set_gpu_drawing(false)
  @tab.press("p")
  wait(time)
  @tab.press("p")
}

pub fn figures(tab: BrowserTab, panel: Str) -> List<Int> {
  tab.texts(css("{panel} dd"))
    .map(text => text.replace(",", "").to_int() else panic("not a number"))
}

pub fn released(tab: BrowserTab) -> Int { figures(tab, ".totals")[3] }

pub fn card_at(sight: Sight, point: Vec2) -> List<Text> {
  sight.point_at(point)
  sight.tab.texts(css(".pool"))
}

pub fn saved_text(tab: BrowserTab) -> Text {
  tab.stored(:local, "hill") else panic("nothing is saved")
}

pub fn saved_world(tab: BrowserTab) -> World {
  World.restore(json.decode_saved<SavedWorld>(saved_text(tab))) else panic("the save is unsound")
}

pub fn click_at(tab: BrowserTab, x: F64, y: F64) {
  tab.point_at(css("canvas"), x, y)
  tab.pointer_down()
  tab.pointer_up()
}

// Each lip that isn't as its hill grew, with its rise then and now, as saved two seconds from now.
pub fn moved_rims(tab: BrowserTab) -> List<(Int, Int, Int)> {
  wait(2s)
  kept = saved_world(tab)
  List
    .filled_by(
      kept.first_rises.size,
      lip => (Int(lip), kept.first_rises[lip], kept.hill.stone.rise(lip)),
    )
    .filter(((_, first, now)) => now != first)
}

// Each channel goes from 0 to 255.
pub data Shade { r: Int, g: Int, b: Int }

pub fn Sight.shade_at(self, point: Vec2) -> Shade {
  (x, y) = @position_of(point)
  color = @tab.color_at(css("canvas"), x, y)
  Shade { r: color.r, g: color.g, b: color.b }
}

pub fn Shade.brightness(self) -> Int { (@r + @g + @b) / 3 }

// The dye that this is plainly a shade of, if any.
pub fn Shade.dye(self) -> Dye? {
  if min(@g, @b) > @r + 45 and (@g - @b).abs() < 30 { return Dye.turquoise }
  if @g > @b + 45 and @r > @g { return Dye.gold }
  if @r > @g + 60 and @r > @b > @g { return Dye.rose }
  if @b > max(@r, @g) + 70 { Dye.indigo } else { none }
}

// The dye of these drops, if there are plenty and they're all alike.
pub fn pure_dye(drops: Drops, at_least: Int) -> Dye? {
  Dye.all.first_where(dye => drops.count(dye) == drops.total() and drops.total() >= at_least)
}
