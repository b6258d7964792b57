// Paints one basin: its shadow, its wall, its rim, its floor and its water.
import shading {
  Quad, Rgb, Rgba, Vec2, abs, black, exp, floor, fract, mix, modulo, saturate, smoothstep, sqrt,
  vec2, white,
}
import ../bowl { Bowl }
import ./lanes { Lanes, edging }
import ./paint { cover, inside, ivory, shadow }
import ./rims { Rim, Spillway }

const shadow_reach: F32 = 0.3
const rim_width: F32 = 0.075

// Water covers the whole floor once it's this many drops deep.
const covering_depth: F32 = 16

// `depth` is in drops, `hue` is a place on the wheel of tints, and `freshness` is 1 while drops run
// in. The lips in its front rim are those from `first_lip` up to `end_lip`. `hatching` has
// the routes that would make it part of a lake.
pub data Basin {
  bowl: Bowl,
  first_lip: u16,
  end_lip: u16,
  depth: F32 = 0,
  freshness: F32 = 0,
  hue: Vec2 = Vec2.zero(),
  tint: Rgb = black,
  hatching: Lanes = Lanes {},
}

// One pixel of a basin, with how far it's outside the crest of the rim and the foot of the wall.
// `in_pool` is how much of it is within the rim, and `in_front` fades out toward the bowl's back.
data Spot {
  point: Vec2,
  size: F32,
  rim: Rim,
  past_crest: F32,
  past_foot: F32,
  in_pool: F32,
  in_front: F32,
}

pub fn Basin.quad(self) -> Quad {
  top = @bowl.center.y - @bowl.radius.y * @bowl.stretch
  bottom = @bowl.center.y + @bowl.radius.y * 1.25 + @bowl.wall
  size = vec2(2 * @bowl.radius.x, bottom - top) + 2 * shadow_reach
  Quad.rectangle(vec2(@bowl.center.x, (top + bottom) / 2), size, 0)
}

// The color is premultiplied. `strand` is the width of a route's line.
pub fn Basin.color_at(
  self,
  lips: [Spillway],
  point: Vec2,
  pixel_size: F32,
  strand: F32,
  time: F32,
) -> Rgba? {
  spot = try @spot_at(lips, point, pixel_size)
  color = @hatched(@watered(@stone_at(spot), spot, time), spot, strand)
  shade = smoothstep(shadow_reach, -0.1, spot.past_foot) * spot.in_front * (1 - spot.rim.lake.a)
  (shadow.opaque() * shade * 0.65).mix(color.opaque(), inside(spot.past_foot, pixel_size))
}

fn Basin.spot_at(self, lips: [Spillway], point: Vec2, size: F32) -> Spot? {
  reach = @bowl.radius.y * @bowl.bulge(point.x)
  past_foot = @bowl.outside(point, reach + @bowl.wall)
  if past_foot > shadow_reach { return none }

  past_rim = @bowl.outside(point, reach)
  var rim = Rim {}
  for id in @first_lip..@end_lip {
    if lips.get(id) is some(lip) { rim.add(lip, point.x, max(past_rim, 0)) }
  }

  // A rim that's built up hides some of the pool behind it, and a notch lets the pool through.
  in_front = smoothstep(-0.25, 0.1, point.y - @bowl.center.y)
  rim.lift *= in_front
  past_crest = past_rim + max(rim.lift, -0.16)
  in_pool = inside(past_crest + max(rim_width + rim.lift * 0.6, 0), size)
  Spot { point, size, rim, past_crest, past_foot, in_pool, in_front }
}

// A notch is in shadow, and stone that's newly built up is whiter than the rest.
fn Basin.stone_at(self, spot: Spot) -> Rgb {
  (cut, built) = (saturate(-spot.rim.lift * 7.2), saturate(spot.rim.lift * 9))
  floor = paint.dry_floor(@bowl, spot.point, spot.past_crest)
    .mix(shadow, max(cut, built * 0.6) * smoothstep(-0.34, -0.05, spot.past_crest))
  wall = paint.wall(@bowl, spot.point, spot.past_crest + built * 0.3)
  on_top = inside(spot.past_crest, spot.size)
  bare = wall.mix(ivory, on_top).mix(floor, spot.in_pool)
  stain = spot.rim.stain * smoothstep(-0.3, -0.05, spot.past_crest) * spot.in_front
  light = paint.daylight(spot.point).mix(white, built * on_top * (1 - spot.in_pool))
  paint.stained(bare, stain, spot.point) * light
}

fn Basin.watered(self, stone: Rgb, spot: Spot, time: F32) -> Rgb {
  if @depth < 0.05 { return stone }

  // Under a lake the rim shows only faintly, and this basin's water shades into the next one's.
  lake = spot.rim.lake * smoothstep(-0.7, -0.35, spot.past_crest)
  tint = cover(@tint, lake * smoothstep(-0.6, 0, spot.past_foot))
  shallows = saturate(exp((spot.past_crest + rim_width) * 5)) * (1 - lake.a)
  sunken = lake.a * (1 - 0.1 * smoothstep(0.1, 0, abs(spot.past_crest + 0.04)))
  wet = max(spot.in_pool * @wetness(spot.point, spot.size), sunken)
  streaming = spot.rim.stream * smoothstep(-0.45, -0.1, spot.past_crest) * spot.in_front
  stone
    .mix(paint.water(tint, shallows, spot.point, time), wet)
    .mix(paint.stream(@tint, spot.point, time), streaming * 0.85)
}

// A puddle has its bowl's shape, and grows from the heart until it reaches the rim.
fn Basin.wetness(self, point: Vec2, pixel_size: F32) -> F32 {
  if @depth >= covering_depth { return 1 }
  scale = sqrt(@depth / covering_depth)
  unscaled = @bowl.heart() + (point - @bowl.heart()) / scale
  shape = Bowl { ..@bowl, stretch: mix(0.5, @bowl.stretch, scale.powi(4)) }
  inside(shape.outside(unscaled, @bowl.radius.y * @bowl.bulge(unscaled.x)) * scale, pixel_size)
}

// A route's lake has slanting lines across it. Where routes share one, their inks take turns.
fn Basin.hatched(self, color: Rgb, spot: Spot, strand: F32) -> Rgb {
  if @hatching.bits == 0 { return color }
  spacing = 2.8 * strand
  slant = spot.point.dot(vec2(0.7071, 0.7071)) / spacing
  off_line = abs(fract(slant) - 0.5) * spacing - 0.2 * strand
  ink = @hatching.ink_at(modulo(floor(slant), @hatching.count()) + 0.5)
  lined = color.mix(edging, 0.75).mix(ink, inside(off_line, spot.size))
  color.mix(lined, max(spot.in_pool, spot.rim.lake.a) * inside(off_line - 0.4 * strand, spot.size))
}

// The lip that a tool is on has a white line along it, with dark edges.
pub fn Basin.mark_at(self, lips: [Spillway], point: Vec2, pixel_size: F32) -> Rgba? {
  spot = try @spot_at(lips, point, pixel_size)
  off_line = abs(spot.past_crest + 0.06) - max(0.04, spot.size * 1.2)
  off_edge = off_line - max(0.035, spot.size * 1.5)
  marker = shadow.mix(white, inside(off_line, spot.size))
  marker.with_alpha(spot.rim.aim * spot.in_front * inside(max(off_edge, spot.past_foot), spot.size))
}
