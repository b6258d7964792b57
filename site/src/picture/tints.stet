// The colors of water. A plain average of dyes tends to gray, so they're mixed on a wheel of hues.
import shading { Rgb, Vec2, direction, fract, smoothstep, srgb }
import ../rules/drops { Drops, Dye }

const wheel = [
  srgb(0x22d3cc), srgb(0x4fe0a0), srgb(0xaee05a), srgb(0xffc83a), srgb(0xffac48), srgb(0xff925c),
  srgb(0xff7a76), srgb(0xff5f8f), srgb(0xe565d0), srgb(0xa56cf5), srgb(0x6672ff), srgb(0x35a8f5),
]

const radians_per_hue: F32 = 0.5235988

// The color at the hub, where the dyes balance out.
const milky_blue = srgb(0x9fe6f5)

table hue_of(dye: Dye) -> Size {
  :turquoise => 0
  :gold      => 3
  :rose      => 7
  :indigo    => 10
}

pub fn of_dye(dye: Dye) -> Rgb { wheel[hue_of(dye)] }

pub fn of_drops(drops: Drops) -> Rgb { at(place_of(drops)) }

// Where a mixture is on the wheel. Pure dyes are on its edge.
pub fn place_of(drops: Drops) -> Vec2 {
  var place = Vec2.zero()
  for dye in Dye.all {
    share = F32(drops.count(dye)) / F32(max(drops.total(), 1))
    place += direction(F32(hue_of(dye)) * radians_per_hue) * share
  }

  place
}

pub fn at(place: Vec2) -> Rgb {
  hue = place.y.atan2(place.x) / radians_per_hue + F32(wheel.size)
  before = hue.floor().to_int_clamped(0, 2 * wheel.size)
  color = wheel[before % wheel.size].mix(wheel[(before + 1) % wheel.size], fract(hue))
  color.mix(milky_blue, smoothstep(0.25, 0, place.length()))
}

// Gold that's merely dimmed looks like mud, so a color is made richer as it darkens.
pub fn deepened(color: Rgb, gloom: F32) -> Rgb {
  brightest = max(color.r, max(color.g, color.b))
  color.mix(color * color * (0.38 / brightest), gloom * 0.85)
}
