// A spring is a dark cone with a bright mouth, under a wisp of steam.
import shading { Quad, Rgb, Rgba, Vec2, abs, noise, saturate, smoothstep, srgb, vec2, white }
import ../springs { mouth_height }
import ./paint { inside }

const dark_rock = srgb(0x231d3c)
const lit_rock = srgb(0x70587a)

pub data Vent { position: Vec2, color: Rgb }

pub fn Vent.quad(self) -> Quad { Quad.rectangle(@position - vec2(0, 1.6), vec2(3.6, 4.4), 0) }

// The color is premultiplied.
pub fn Vent.color_at(self, point: Vec2, pixel_size: F32, time: F32) -> Rgba {
  offset = point - @position
  mouth = ((offset + vec2(0, mouth_height)) * vec2(1, 1.9)).length()
  base = (offset * vec2(1, 2.6)).length() - 0.57
  flank = max(
    abs(offset.x) - 0.29 - 1.6 * (offset.y + mouth_height).powi(2),
    abs(offset.y + mouth_height / 2) - mouth_height / 2,
  )
  rock = dark_rock.mix(
    lit_rock.mix(@color, 0.25),
    saturate(0.1 - offset.x * 1.3 + 0.4 * noise(offset * vec2(16, 3))),
  )
  body =
    rock.mix(white, inside(mouth - 0.32, pixel_size)).mix(@color, inside(mouth - 0.23, pixel_size))
  steam = @color.mix(white, 0.75).opaque() * steam_at(offset, time + @position.x)
  steam.mix(body.opaque(), inside(min(min(base, flank), mouth - 0.32), pixel_size))
}

fn steam_at(offset: Vec2, time: F32) -> F32 {
  rise = -offset.y
  sway = (noise(vec2(rise * 0.7 - time * 0.5, 0)) - 0.5) * rise * 0.5
  puffs = noise(vec2(offset.x * 2.2, offset.y * 1.6 + time * 0.8))
  column = smoothstep(0.35 + max(rise, 0) * 0.22, 0, abs(offset.x - sway))
  column * puffs * smoothstep(0.3, 0.9, rise) * smoothstep(3.7, 1, rise) * 0.6
}
