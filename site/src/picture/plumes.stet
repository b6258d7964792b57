// Water that leaves the hill spreads out in the sea.
import shading { Quad, Rgb, Rgba, Vec2, noise, sin, smoothstep, vec2 }

const reach = vec2(6, 3)

// `strength` goes from 0 to 1.
pub data Plume { position: Vec2, color: Rgb, strength: F32 }

pub fn Plume.quad(self) -> Quad { Quad.rectangle(@position, reach * 2, 0) }

pub fn Plume.color_at(self, point: Vec2, time: F32) -> Rgba {
  distance = ((point - @position) / reach).length()
  swirl = noise(point * vec2(0.7, 2.4) - vec2(0, time * 0.3))
  rings = 0.75 + 0.25 * sin(distance * 34 - time * 2 + swirl * 6)
  @color.with_alpha(smoothstep(1, 0, distance).powi(3) * rings * (0.3 + swirl * 0.5) * @strength)
}
