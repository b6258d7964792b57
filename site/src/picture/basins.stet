// Paints one basin: its shadow, its wall, its rim, its floor and its water.
import shading {
  Quad, Rgb, Rgba, Vec2, abs, black, exp, sqrt, white, noise, saturate, sin, smoothstep, srgb, vec2,
}
import ../bowl { Bowl }

const ivory = srgb(0xfff6e4)
const chalk = srgb(0xdccdc2)
const sunlit_wall = srgb(0xe2b590)
const shaded_wall = srgb(0x7d6680)
const shadow = srgb(0x2b2145)

const shadow_reach: F32 = 0.3
const rim_width: F32 = 0.085

// Water covers the whole floor once it's this many drops deep.
const covering_depth: F32 = 16

// `depth` is in drops.
pub data Basin { bowl: Bowl, depth: F32 = 0, tint: Rgb = black }

pub fn Basin.quad(self) -> Quad {
  top = @bowl.center.y - @bowl.radius.y * @bowl.stretch
  bottom = @bowl.center.y + @bowl.radius.y * 1.25 + @bowl.wall
  size = vec2(2 * @bowl.radius.x, bottom - top) + 2 * shadow_reach
  Quad.rectangle(vec2(@bowl.center.x, (top + bottom) / 2), size, 0)
}

// The color is premultiplied.
pub fn Basin.color_at(self, point: Vec2, pixel_size: F32, time: F32) -> Rgba? {
  reach = @bowl.radius.y * @bowl.bulge(point.x)
  past_foot = @bowl.outside(point, reach + @bowl.wall)
  if past_foot > shadow_reach { return none }

  past_rim = @bowl.outside(point, reach)
  var bed = floor_color(@bowl, point, past_rim)
  if @depth > 0.05 {
    bed = bed.mix(@water_color(point, past_rim, time), @wetness(point, pixel_size))
  }

  top = ivory.mix(bed, inside(past_rim + rim_width, pixel_size))
  color = wall_color(@bowl, point, past_rim).mix(top, inside(past_rim, pixel_size))
  shade =
    smoothstep(shadow_reach, -0.1, past_foot) * smoothstep(-0.2, 0.3, point.y - @bowl.center.y)
  (shadow.opaque() * shade * 0.6).mix(color.opaque(), inside(past_foot, pixel_size))
}

// A puddle has its bowl's shape, and grows from the heart until it reaches the rim.
fn Basin.wetness(self, point: Vec2, pixel_size: F32) -> F32 {
  if @depth >= covering_depth { return 1 }
  scale = sqrt(@depth / covering_depth)
  unscaled = @bowl.heart() + (point - @bowl.heart()) / scale
  inside(@bowl.outside(unscaled, @bowl.radius.y * @bowl.bulge(unscaled.x)) * scale, pixel_size)
}

// Water is milky in the shallows, and darker the deeper it is.
fn Basin.water_color(self, point: Vec2, past_rim: F32, time: F32) -> Rgb {
  shallows = exp((past_rim + rim_width) * 7)
  drift = vec2(time * 0.25, time * 0.1)
  glints = noise(point * vec2(2.2, 7) + drift) * noise(point * vec2(3.1, 9) - drift * 1.7)
  body = @tint * (1.1 - 0.5 * saturate(@depth / 70))
  body.mix(white, 0.3 * saturate(shallows) + 0.22 * smoothstep(0.35, 0.75, glints))
}

// How much of a pixel is inside an edge that it's this far outside.
fn inside(distance: F32, pixel_size: F32) -> F32 { saturate(0.5 - distance / pixel_size) }

// Water that dried long ago has left rings.
fn floor_color(bowl: Bowl, point: Vec2, past_rim: F32) -> Rgb {
  rings = sin(past_rim * 38 + noise(point * 2.5) * 5 + bowl.phase)
  chalk * (0.9 + 0.025 * rings + 0.3 * past_rim + 0.2 * noise(point * 0.2))
}

// The wall is fluted, and lit from the left.
fn wall_color(bowl: Bowl, point: Vec2, past_rim: F32) -> Rgb {
  across = (point.x - bowl.center.x) / bowl.radius.x
  flutes = noise(vec2(point.x * 11 + across * abs(across) * 3, bowl.phase + point.y * 0.7))
  light = 0.55 - 0.3 * across + 0.6 * (flutes - 0.5) - 0.55 * past_rim
  shaded_wall.mix(sunlit_wall, saturate(light))
}
