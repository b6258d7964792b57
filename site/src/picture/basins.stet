// Paints one basin: its shadow, its wall, its rim and its floor.
import shading { Quad, Rgb, Rgba, Vec2, abs, noise, saturate, sin, smoothstep, srgb, vec2 }
import ../bowl { Bowl }

const ivory = srgb(0xfff6e4)
const chalk = srgb(0xdccdc2)
const sunlit_wall = srgb(0xe2b590)
const shaded_wall = srgb(0x7d6680)
const shadow = srgb(0x2b2145)

const shadow_reach: F32 = 0.3
const rim_width: F32 = 0.085

pub data Basin { bowl: Bowl }

pub fn Basin.quad(self) -> Quad {
  top = @bowl.center.y - @bowl.radius.y * @bowl.stretch
  bottom = @bowl.center.y + @bowl.radius.y * 1.25 + @bowl.wall
  size = vec2(2 * @bowl.radius.x, bottom - top) + 2 * shadow_reach
  Quad.rectangle(vec2(@bowl.center.x, (top + bottom) / 2), size, 0)
}

// The color is premultiplied.
pub fn Basin.color_at(self, point: Vec2, pixel_size: F32) -> Rgba? {
  reach = @bowl.radius.y * @bowl.bulge(point.x)
  past_foot = @bowl.outside(point, reach + @bowl.wall)
  if past_foot > shadow_reach { return none }

  past_rim = @bowl.outside(point, reach)
  top = ivory.mix(floor_color(@bowl, point, past_rim), inside(past_rim + rim_width, pixel_size))
  color = wall_color(@bowl, point, past_rim).mix(top, inside(past_rim, pixel_size))
  shade =
    smoothstep(shadow_reach, -0.1, past_foot) * smoothstep(-0.2, 0.3, point.y - @bowl.center.y)
  (shadow.opaque() * shade * 0.6).mix(color.opaque(), inside(past_foot, pixel_size))
}

// How much of a pixel is inside an edge that it's this far outside.
fn inside(distance: F32, pixel_size: F32) -> F32 { saturate(0.5 - distance / pixel_size) }

// Water that dried long ago has left rings.
fn floor_color(bowl: Bowl, point: Vec2, past_rim: F32) -> Rgb {
  rings = sin(past_rim * 38 + noise(point * 2.5) * 5 + bowl.phase)
  chalk * (0.9 + 0.025 * rings + 0.3 * past_rim + 0.2 * noise(point * 0.2))
}

// The wall is fluted, and lit from the left.
fn wall_color(bowl: Bowl, point: Vec2, past_rim: F32) -> Rgb {
  across = (point.x - bowl.center.x) / bowl.radius.x
  flutes = noise(vec2(point.x * 11 + across * abs(across) * 3, bowl.phase + point.y * 0.7))
  light = 0.55 - 0.3 * across + 0.6 * (flutes - 0.5) - 0.55 * past_rim
  shaded_wall.mix(sunlit_wall, saturate(light))
}
