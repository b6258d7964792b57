// Points at the page's picture and looks at it, in the picture's own units.
import shading { Vec2, vec2 }
import test_tabs { BrowserTab, css, wait }
import ../rules/drops { Drops, Dye }
import ./tabs { open_paused_at }

const width = 704
const height = 416

// A tab whose window shows the picture's point `middle` at its center, at `scale` pixels to a unit.
// These are worked out here, so that a slip in the page's camera shows.
pub data Sight { tab: BrowserTab, middle: Vec2 = vec2(44, 26), scale: F32 = 8 }

pub fn open_paused(browser: Str = "tab") -> Sight {
  Sight { tab: open_paused_at(width, height, browser: browser) }
}

pub fn Sight.reload_paused(self) {
  @tab.reload()
  @tab.click("Pause")
  wait(500ms)
}

// Zooms in eight times, and drags a point to the center.
pub fn open_close_to(point: Vec2) -> Sight {
  sight = Sight { ..open_paused(), scale: 64 }
  for _ in 0..3 { sight.tab.press_in(css("canvas"), "+") }
  sight.tab.click("Look")
  var left = point - sight.middle
  while left.length() > 0.001 {
    step = if left.length() > 3 { left.normalize_or_zero() * 2.5 } else { left }
    sight.drag(sight.middle, sight.middle - step)
    left -= step
  }

  Sight { ..sight, middle: point }
}

fn Sight.position_of(self, point: Vec2) -> (F64, F64) {
  at = (point - @middle) * @scale + vec2(width, height) / 2
  (F64(at.x), F64(at.y))
}

pub fn Sight.point_at(self, point: Vec2) {
  @tab.set_gpu_drawing(false)
  (x, y) = @position_of(point)
  @tab.point_at(css("canvas"), x, y)
}

pub fn Sight.drag(self, from: Vec2, to: Vec2) {
  @point_at(from)
  @tab.pointer_down()
  @point_at(to)
  @tab.pointer_up()
}

pub fn Sight.tap(self, point: Vec2) { @drag(point, point) }

// The software GPU is slow, so it draws only when it's asked to.
pub fn Sight.draw(self) {
  @tab.set_gpu_drawing(false)
  wait(1s)
  @tab.set_gpu_drawing(true)
  wait(250ms)
}

// The same, with the pointer off the picture.
pub fn Sight.draw_unmarked(self) {
  @tab.hover("Look")
  @draw()
}

pub fn Sight.run_for(self, time: Duration) {
  @tab.set_gpu_drawing(false)
  @tab.press("p")
  wait(time)
  @tab.press("p")
}

pub fn card_at(sight: Sight, point: Vec2) -> List<Text> {
  sight.point_at(point)
  sight.tab.texts(css(".pool"))
}

// Each channel goes from 0 to 255.
pub data Shade { r: Int, g: Int, b: Int }

pub fn Sight.shade_at(self, point: Vec2) -> Shade {
  (x, y) = @position_of(point)
  color = @tab.color_at(css("canvas"), x, y)
  Shade { r: color.r, g: color.g, b: color.b }
}

pub fn Shade.brightness(self) -> Int { (@r + @g + @b) / 3 }

// The dye that this is plainly a shade of, if any.
pub fn Shade.dye(self) -> Dye? {
  if min(@g, @b) > @r + 45 and (@g - @b).abs() < 30 { return Dye.turquoise }
  if @g > @b + 45 and @r > @g { return Dye.gold }
  if @r > @g + 60 and @r > @b > @g { return Dye.rose }
  if @b > max(@r, @g) + 70 { Dye.indigo } else { none }
}

// The dye of these drops, if there are plenty and they're all alike.
pub fn pure_dye(drops: Drops, at_least: Int) -> Dye? {
  Dye.all.first_where(dye => drops.count(dye) == drops.total() and drops.total() >= at_least)
}
