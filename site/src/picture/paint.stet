// The materials that basins are painted in.
import shading { Rgb, Rgba, Vec2, abs, noise, saturate, sin, smoothstep, srgb, vec2, white }
import ../bowl { Bowl }
import ../land { extent }

pub const ivory = srgb(0xfffdf6)
pub const shadow = srgb(0x2c2a5e)

const chalk = srgb(0xefe9e6)
const sunlit_wall = srgb(0xfae0c6)
const shaded_wall = srgb(0x635d94)
const sunset_light = srgb(0xffead8)
const dusk_light = srgb(0xb6c4f4)

// How much of a pixel is inside an edge that it's this far outside.
pub fn inside(distance: F32, pixel_size: F32) -> F32 { saturate(0.5 - distance / pixel_size) }

pub fn cover(under: Rgb, premultiplied: Rgba) -> Rgb {
  under * (1 - premultiplied.a) + premultiplied.rgb()
}

// The sun has set on the left.
pub fn daylight(point: Vec2) -> Rgb {
  leeward = point.dot(vec2(1.1, 0.8) / extent) - 0.65 + 0.4 * noise(point * 0.15)
  sunset_light.mix(dusk_light, saturate(leeward))
}

// Water that dried long ago has left rings.
pub fn dry_floor(bowl: Bowl, point: Vec2, past_rim: F32) -> Rgb {
  rings = sin(past_rim * 38 + noise(point * 2.5) * 5 + bowl.phase)
  chalk.mix(shaded_wall, 0.02 * rings - 0.45 * max(past_rim, -0.7))
}

// A wall is fluted, and lit from the left.
pub fn wall(bowl: Bowl, point: Vec2, past_rim: F32) -> Rgb {
  across = (point.x - bowl.center.x) / bowl.radius.x
  flutes = noise(vec2(point.x * 11 + across * abs(across) * 3, bowl.phase + point.y * 0.7))
  shaded_wall.mix(
    sunlit_wall,
    saturate(0.55 - 0.3 * across + 0.45 * (flutes - 0.5) - 0.6 * past_rim),
  )
}

// A stain runs down in streaks, and the stone's own shading shows through it.
pub fn stained(stone: Rgb, stain: Rgba, point: Vec2) -> Rgb {
  streaks = stain * (0.85 + 0.15 * noise(vec2(point.x * 26, point.y * 1.2)))
  stone * (1 - streaks.a) + streaks.rgb() * (0.15 + 0.75 * stone.r)
}

// `shallows` is 1 at the shore, where water is milky, and 0 in the open.
pub fn water(tint: Rgb, shallows: F32, point: Vec2, time: F32) -> Rgb {
  drift = vec2(time * 0.25, time * 0.1)
  swell = noise(point * vec2(1.1, 3) + drift)
  glints = smoothstep(0.45, 0.8, swell * noise(point * vec2(3.1, 16) - drift * 2))
  tint
    .mix(tint * tint, 0.5 * (1 - swell) * (1 - shallows))
    .mix(white, 0.22 * glints + 0.3 * shallows * shallows)
}

pub fn stream(tint: Rgb, point: Vec2, time: F32) -> Rgb {
  foam = noise(vec2(point.x * 30, point.y * 4 - time * 7))
  tint.mix(white, 0.1 + 0.6 * foam * foam)
}
