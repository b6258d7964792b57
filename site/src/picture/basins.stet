// Paints one basin: its shadow, its wall, its rim, its floor and its water.
import shading {
  Quad, Rgb, Rgba, Vec2, abs, black, exp, noise, saturate, sin, smoothstep, sqrt, srgb, vec2, white,
}
import ../bowl { Bowl }
import ../land { extent }
import ./rims { Rim, Spillway }

const ivory = srgb(0xfff8ea)
const chalk = srgb(0xc9bcba)
const sunlit_wall = srgb(0xe8c29f)
const shaded_wall = srgb(0x54466a)
const shadow = srgb(0x241c40)
const sunset_light = srgb(0xffe6d2)
const dusk_light = srgb(0xaeb0d6)

const shadow_reach: F32 = 0.3
const rim_width: F32 = 0.075

// Water covers the whole floor once it's this many drops deep.
const covering_depth: F32 = 16

// `depth` is in drops. The lips in its front rim are those from `first_lip` up to `end_lip`.
pub data Basin { bowl: Bowl, first_lip: u16, end_lip: u16, depth: F32 = 0, tint: Rgb = black }

pub fn Basin.quad(self) -> Quad {
  top = @bowl.center.y - @bowl.radius.y * @bowl.stretch
  bottom = @bowl.center.y + @bowl.radius.y * 1.25 + @bowl.wall
  size = vec2(2 * @bowl.radius.x, bottom - top) + 2 * shadow_reach
  Quad.rectangle(vec2(@bowl.center.x, (top + bottom) / 2), size, 0)
}

// The color is premultiplied.
pub fn Basin.color_at(self, lips: [Spillway], point: Vec2, pixel_size: F32, time: F32) -> Rgba? {
  reach = @bowl.radius.y * @bowl.bulge(point.x)
  past_foot = @bowl.outside(point, reach + @bowl.wall)
  if past_foot > shadow_reach { return none }

  past_rim = @bowl.outside(point, reach)
  var rim = Rim {}
  for id in @first_lip..@end_lip {
    if lips.get(id) is some(lip) { rim.add(lip, point.x, max(past_rim, 0)) }
  }

  // A rim that's built up hides some of the pool behind it, and a notch lets the pool through.
  past_crest = past_rim + max(rim.lift, -0.16)
  in_pool = inside(past_crest + max(rim_width + rim.lift * 0.5, 0), pixel_size)
  wall = wall_color(@bowl, point, past_crest)
  floor = floor_color(@bowl, point, past_rim)
    .mix(shaded_wall, saturate(-rim.lift * 6) * smoothstep(-0.3, 0, past_rim))
  bare = wall.mix(ivory, inside(past_crest, pixel_size)).mix(floor, in_pool)
  var color =
    stained(bare, rim.stain * smoothstep(-0.3, -0.05, past_crest), point) * daylight(point)

  surface = ripples(point, time)
  shallows = saturate(exp((past_crest + rim_width) * 8)) * 0.3
  color = color.mix(@tint.mix(white, surface + shallows), in_pool * @wetness(point, pixel_size))
  color = cover(
    color,
    streaming(rim.stream, point, time) * smoothstep(-0.4, -0.1, past_crest) * @is_in_front(point),
  )

  // Under a lake the stone shows only faintly, and one basin's water shades into the next one's.
  lake = (@tint * rim.lake.a).mix(rim.lake.rgb(), smoothstep(-0.45, 0.05, past_foot))
  sunken = bare * (1 - in_pool) * smoothstep(0, -0.12, past_foot) * 0.1
  flood = (lake * (1 - surface) + (sunken + surface) * rim.lake.a).with_alpha(rim.lake.a)
  color = cover(color, flood * smoothstep(-0.6, -0.3, past_crest))

  // The lip that a tool is on has a white line along it, with dark edges.
  off_line = abs(past_crest + 0.06) - max(0.04, pixel_size * 1.2)
  marker = shadow.mix(white, inside(off_line, pixel_size))
  color = color.mix(marker, rim.aim * inside(off_line - max(0.035, pixel_size * 1.5), pixel_size))

  shade = smoothstep(shadow_reach, -0.1, past_foot) * @is_in_front(point) * (1 - rim.lake.a)
  (shadow.opaque() * shade * 0.65).mix(color.opaque(), inside(past_foot, pixel_size))
}

fn Basin.is_in_front(self, point: Vec2) -> F32 { smoothstep(-0.25, 0.1, point.y - @bowl.center.y) }

// A puddle has its bowl's shape, and grows from the heart until it reaches the rim.
fn Basin.wetness(self, point: Vec2, pixel_size: F32) -> F32 {
  if @depth < 0.05 { return 0 }
  if @depth >= covering_depth { return 1 }
  scale = sqrt(@depth / covering_depth)
  unscaled = @bowl.heart() + (point - @bowl.heart()) / scale
  inside(@bowl.outside(unscaled, @bowl.radius.y * @bowl.bulge(unscaled.x)) * scale, pixel_size)
}

// How much of a pixel is inside an edge that it's this far outside.
pub fn inside(distance: F32, pixel_size: F32) -> F32 { saturate(0.5 - distance / pixel_size) }

fn cover(under: Rgb, premultiplied: Rgba) -> Rgb {
  under * (1 - premultiplied.a) + premultiplied.rgb()
}

// The sun has set on the left.
fn daylight(point: Vec2) -> Rgb {
  sunset_light.mix(
    dusk_light,
    saturate(point.dot(vec2(0.8, 0.6) / extent) - 0.35 + 0.35 * noise(point * 0.15)),
  )
}

// Water that dried long ago has left rings.
fn floor_color(bowl: Bowl, point: Vec2, past_rim: F32) -> Rgb {
  rings = sin(past_rim * 38 + noise(point * 2.5) * 5 + bowl.phase)
  chalk * (1 + 0.03 * rings + 0.45 * max(past_rim, -0.9))
}

// The wall is fluted, and lit from the left.
fn wall_color(bowl: Bowl, point: Vec2, past_rim: F32) -> Rgb {
  across = (point.x - bowl.center.x) / bowl.radius.x
  flutes = noise(vec2(point.x * 11 + across * abs(across) * 3, bowl.phase + point.y * 0.7))
  light = 0.55 - 0.3 * across + 0.5 * (flutes - 0.5) - 0.65 * past_rim
  shaded_wall.mix(sunlit_wall, saturate(light))
}

// A stain runs down in streaks, and the stone's own shading shows through it.
fn stained(stone: Rgb, stain: Rgba, point: Vec2) -> Rgb {
  streaks = stain * (0.72 + 0.28 * noise(vec2(point.x * 26, point.y * 1.2)))
  stone * (1 - streaks.a) + streaks.rgb() * (0.12 + 0.8 * stone.r)
}

// How much of the sky a pool's surface catches.
fn ripples(point: Vec2, time: F32) -> F32 {
  drift = vec2(time * 0.25, time * 0.1)
  glints = noise(point * vec2(2.2, 7) + drift) * noise(point * vec2(3.1, 9) - drift * 1.7)
  0.16 * smoothstep(0.3, 0.75, glints)
}

fn streaming(stream: Rgba, point: Vec2, time: F32) -> Rgba {
  foam = noise(vec2(point.x * 30, point.y * 4 - time * 7))
  stream.mix(white.opaque() * stream.a, 0.4 * foam * foam) * 0.8
}
