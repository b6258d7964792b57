// The colors of water.
import shading { Rgb, black, sqrt, srgb }
import ../rules/drops { Drops, Dye }

const pure_colors = [srgb(0x22d3cc), srgb(0xffbe2e), srgb(0xff5f8f), srgb(0x6672ff)]

pub fn of_dye(dye: Dye) -> Rgb { pure_colors[Int(dye)] }

// A plain average of these colors tends to gray, so a mixture is given back some of its strength.
pub fn of_drops(drops: Drops) -> Rgb {
  if drops.total() == 0 { return black }
  var blend = black, purity: F32 = 0
  for dye in Dye.all {
    share = F32(drops.count(dye)) / F32(drops.total())
    blend += of_dye(dye).map(sqrt) * share
    purity += share * share
  }

  brightest = max(blend.r, max(blend.g, blend.b))
  vivid = blend.map(channel => max(brightest - (brightest - channel) * (2 - purity), 0.15))
  vivid * vivid * (1.25 - 0.25 * purity)
}
