// Each drop that's in a fall is drawn, as a bead that ends in a ring.
import shading { Quad, Rgb, Rgba, Vec2, abs, random, saturate, vec2, white }
import ../rules/hill { Fall, fall_ticks }
import ../terraces { Terraces }
import ./paint { inside }
import ./tints

const bead_radius: F32 = 0.075
const ring_radius: F32 = 0.34

// The last part of a fall is shown as its splash.
const splash_share: F32 = 0.3

// `splash` is 0 in the air, and grows to 1 as the ring spreads.
pub data Droplet { position: Vec2, color: Rgb, splash: F32 }

pub fn Droplet.new(fall: Fall, terraces: Terraces, ticks_left: F32) -> Droplet {
  progress = 1 - ticks_left / fall_ticks
  flight = saturate(progress / (1 - splash_share))
  stray = random(fall.lands_at % 4096 * 4 + Int(fall.dye) + (fall.into else 0) * 31) - 0.5
  position = match fall.source {
    :spring => {
      vent = terraces.bowls[fall.into else panic("a spring is in a basin")].heart()
      vent + vec2(stray * 1.3 * flight, -(6.5 - 3 * abs(stray)) * flight * (1 - flight))
    }
    :lip(lip) => {
      // A pool that has backed up can spill into the bowl behind it.
      along = if fall.into == terraces.lips[lip].upper {
        1 - flight
      } else {
        flight * (0.4 + 0.6 * flight)
      }

      (terraces.spout(lip) - vec2(0, 0.2)).mix(
        terraces.landing(lip) + vec2(stray * 0.2, 0.1),
        along,
      )
    }
  }

  Droplet {
    position,
    color: tints.of_dye(fall.dye),
    splash: saturate((progress - 1) / splash_share + 1),
  }
}

pub fn Droplet.quad(self) -> Quad { Quad.square(@position, ring_radius + 0.1) }

pub fn Droplet.color_at(self, point: Vec2, pixel_size: F32) -> Rgba {
  offset = point - @position
  if @splash > 0 {
    off_ring = abs((offset * vec2(1, 2.2)).length() - ring_radius * @splash) - 0.015
    return @color.mix(white, 0.6).with_alpha(inside(off_ring, pixel_size) * (1 - @splash))
  }

  // A bead stays large and bright enough to see from far away.
  radius = max(bead_radius, min(pixel_size * 1.6, 0.2))
  shine = saturate(1 - (offset / radius + 0.3).length())
  (@color * (0.6 + shine)).mix(white, max(shine * shine, min(pixel_size * 7, 0.45)))
    .with_alpha(inside(offset.length() - radius, pixel_size))
}
