// The smooth slope that the terraces are laid on.
import random { Rng }
import shading { Vec2, abs, cos, mix, noise, sin, vec2 }
import ./bowl { Bowl }

// The size of the whole picture. A bowl is about two of these units wide.
pub const extent = vec2(88, 52)

// `offset` chooses a part of the noise, so that no two hills are alike.
pub data Land { offset: F32 }

// Flat benches, where lakes gather, alternate with steep stairs. This is in radians for each unit.
const bench_frequency: F32 = 0.85

pub fn Land.skyline(self, x: F32) -> F32 {
  flank = abs(x - extent.x / 2) / 35
  3.5 + 25 * flank.pow(2.2) + 3 * noise(vec2(x * 0.11, @offset))
}

// How far down the slope a point is. Its contours bulge toward the viewer, in lobes.
pub fn Land.descent(self, point: Vec2) -> F32 {
  aside = point.x - extent.x / 2
  point.y + 0.0055 * aside * aside + 5.5 * noise(point * vec2(0.13, 0.07) + @offset)
}

pub fn Land.floor(self, point: Vec2) -> Int {
  descent = @descent(point)
  (1000 - 12 * (descent + sin(descent * bench_frequency) / bench_frequency)).to_int_clamped()
}

// Bowls are broad and low on a bench, and narrow and tall on the stairs.
pub fn Land.bowl_at(self, cleft: Vec2, edit rng: Rng) -> Bowl {
  steepness = 0.5 + 0.5 * cos((@descent(cleft) + 0.7) * bench_frequency)
  (size, phase) = rng.float32_pair()
  half_width = mix(1.45, 0.95, steepness) * mix(0.75, 1.35, size * size)
  radius = vec2(half_width, 0.3 + half_width * 0.42)
  wall = mix(0.12, 0.8, steepness * steepness)
  Bowl { center: cleft, radius, stretch: 1, wall, phase: phase * 40 }
}
