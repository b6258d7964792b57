// The evening sky, the far ridges, and the sea that the hill stands in.
import shading {
  Rgb, Vec2, abs, exp, floor, fract, noise, random, saturate, sin, smoothstep, srgb, vec2, white,
}

const horizon: F32 = 25

const zenith = srgb(0x141d3d)
const twilight = srgb(0x474a80)
const afterglow = srgb(0xeaa083)
const ridge = srgb(0x252a52)
const deep_sea = srgb(0x0c1830)

pub fn color_at(point: Vec2, pixel_size: F32, time: F32) -> Rgb {
  below = point.y - horizon
  if below < 0 {
    return scenery(point, pixel_size) + white * starlight(point, pixel_size, time)
  }

  swell =
    noise(vec2(point.x * 0.3 + sin(time * 0.3), (below + 0.2).sqrt() * 22 - time * 0.35)) - 0.5
  mirrored = scenery(vec2(point.x + swell * 2, horizon - below * (1 + swell * 0.5)), 0.4)
  mirrored.mix(deep_sea, 1 - 0.6 * exp(-below * 0.07)) * (1 + swell * 0.25)
}

fn scenery(point: Vec2, blur: F32) -> Rgb {
  altitude = horizon - point.y
  sunward = exp(-abs(point.x - 4) * 0.011)
  var color = twilight
    .mix(zenith, smoothstep(0, 27, altitude))
    .mix(afterglow, exp(-altitude * 0.17) * sunward)
  for layer in 0..3 {
    nearness = F32(layer)
    along = vec2(point.x * (0.06 + nearness * 0.02), nearness * 9)
    crest =
      (noise(along) + 0.3 * noise(along * 3.1) + 0.08 * noise(along * 9)) * (7 - nearness * 2.4)
    color = color.mix(ridge, saturate((crest - altitude) / blur) * (0.3 + nearness * 0.12))
  }

  color
}

fn starlight(point: Vec2, pixel_size: F32, time: F32) -> F32 {
  cell = point.map(floor)
  seed = (cell.x * 3 + cell.y * 3001).to_int_clamped(-1_000_000, 1_000_000)
  star = vec2(random(seed), random(seed + 1)) * 0.6 + 0.2
  brightness = random(seed + 2).powi(30) * (0.7 + 0.3 * sin(time + star.x * 90))
  brightness * smoothstep(max(pixel_size, 0.05), 0, (point.map(fract) - star).length())
    * smoothstep(17, 4, point.y)
}
