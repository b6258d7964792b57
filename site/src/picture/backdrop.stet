// The evening sky, the far ridges, the sea, and the wooded island that the terraces lie on.
import shading {
  Rgb, Vec2, abs, exp, floor, fract, noise, random, saturate, sin, smoothstep, srgb, vec2, white,
}
import ../land { Land, extent }

const horizon: F32 = 25

const zenith = srgb(0x141d3d)
const twilight = srgb(0x474a80)
const afterglow = srgb(0xeaa083)
const ridge = srgb(0x252a52)
const deep_sea = srgb(0x0c1830)
const dark_leaves = srgb(0x0e1a29)
const lit_leaves = srgb(0x3f6468)

// `shore` is the land's descent at the water's edge.
pub fn color_at(land: Land, shore: F32, point: Vec2, pixel_size: F32, time: F32) -> Rgb {
  offshore = land.descent(point) - shore + 0.6
  depth_of_woods = point.y - treeline(land, point.x)
  cover = saturate(min(depth_of_woods, -offshore) / pixel_size)
  if cover >= 1 {
    // Bare rock shows through the chinks between the bowls.
    return if point.y > land.skyline(point.x) + 1.6 { ridge } else { woods(point, pixel_size) }
  }

  reflection = smoothstep(0, 3, depth_of_woods - 2 * offshore) * smoothstep(9, 0, offshore)
  open = sea_or_sky(point, pixel_size, time) * (1 - 0.7 * reflection * saturate(offshore * 99))
  open.mix(dark_leaves, cover)
}

fn treeline(land: Land, x: F32) -> F32 {
  spires = abs(fract(x * 1.3 + noise(vec2(x, 3))) - 0.5) * (0.5 + 2 * noise(vec2(x * 0.7, 7)))
  land.skyline(x * 0.86 + extent.x * 0.07) - 2.2 + spires
}

// Rows of firs, each in front of the one above.
fn woods(point: Vec2, pixel_size: F32) -> Rgb {
  var color = dark_leaves
  for step in 0..3 {
    row = floor(point.y / 0.6) + F32(step - 2)
    along = point.x + row * 0.618
    seed = (floor(along) + row * 977).to_int_clamped(-1_000_000, 1_000_000)
    (aside, below_tip) = (fract(along) - 0.5, point.y - (row + random(seed)) * 0.6)
    light = saturate(1 - below_tip * 0.85) * (0.6 - aside) * (0.25 + 0.75 * random(seed + 5))
    color = color.mix(
      dark_leaves.mix(lit_leaves, light),
      saturate((below_tip * 0.36 - abs(aside)) / pixel_size),
    )
  }

  color
}

fn sea_or_sky(point: Vec2, pixel_size: F32, time: F32) -> Rgb {
  below = point.y - horizon
  if below < 0 {
    return scenery(point, pixel_size) + white * starlight(point, pixel_size, time)
  }

  swell =
    noise(vec2(point.x * 0.3 + sin(time * 0.3), (below + 0.2).sqrt() * 22 - time * 0.35)) - 0.5
  mirrored = scenery(vec2(point.x + swell * 2, horizon - below * (1 + swell * 0.5)), 0.4)
  mirrored.mix(deep_sea, 1 - 0.6 * exp(-below * 0.07)) * (1 + swell * 0.25)
}

fn scenery(point: Vec2, blur: F32) -> Rgb {
  altitude = horizon - point.y
  sunward = exp(-abs(point.x - 4) * 0.011)
  var color = twilight
    .mix(zenith, smoothstep(0, 27, altitude))
    .mix(afterglow, exp(-altitude * 0.17) * sunward)
  for layer in 0..3 {
    nearness = F32(layer)
    along = vec2(point.x * (0.06 + nearness * 0.02), nearness * 9)
    crest =
      (noise(along) + 0.3 * noise(along * 3.1) + 0.08 * noise(along * 9)) * (7 - nearness * 2.4)
    color = color.mix(ridge, saturate((crest - altitude) / blur) * (0.3 + nearness * 0.12))
  }

  color
}

fn starlight(point: Vec2, pixel_size: F32, time: F32) -> F32 {
  cell = point.map(floor)
  seed = (cell.x * 3 + cell.y * 3001).to_int_clamped(-1_000_000, 1_000_000)
  star = vec2(random(seed), random(seed + 1)) * 0.6 + 0.2
  brightness = random(seed + 2).powi(30) * (0.7 + 0.3 * sin(time + star.x * 90))
  brightness * smoothstep(max(pixel_size, 0.05), 0, (point.map(fract) - star).length())
    * smoothstep(17, 4, point.y)
}
