// The shape of one basin in the picture, where y runs down. It's an oval with a scalloped front,
// and a wall hangs from that. The layout, the pointer and the shaders all go by these same
// formulas.
import shading { Vec2, abs, sin, sqrt, vec2 }

// The back half of the oval is longer than the front by `stretch`. `phase` sets its scallops.
pub data Bowl { center: Vec2, radius: Vec2, stretch: F32, wall: F32, phase: F32 }

// The y of the front of the rim.
pub fn Bowl.front(self, x: F32) -> F32 { @center.y + @half_depth(x) * @bulge(x) }

// How far the front reaches, compared with a plain oval's.
pub fn Bowl.bulge(self, x: F32) -> F32 {
  lopsided = 0.16 * sin((x - @center.x) / @radius.x * 2.6 + @phase)
  scallops = 0.15 * abs(sin((x - @center.x) * 3.4 + @phase * 3))
  0.9 + lopsided + scallops
}

// The y of the back of the rim, which the bowls above usually hide.
pub fn Bowl.back(self, x: F32) -> F32 { @center.y - @half_depth(x) * @stretch }

// The y of the bottom of the wall, which tapers toward the sides like a shell.
pub fn Bowl.foot(self, x: F32) -> F32 { @front(x) + @wall * @half_depth(x) / @radius.y }

fn Bowl.half_depth(self, x: F32) -> F32 {
  across = (x - @center.x) / @radius.x
  @radius.y * sqrt(max(1 - across * across, 0))
}

// The deepest spot, where the first drops gather.
pub fn Bowl.heart(self) -> Vec2 { vec2(@center.x, @front(@center.x) - @radius.y * 0.5) }

pub fn Bowl.covers(self, point: Vec2) -> Bool {
  abs(point.x - @center.x) < @radius.x and @back(point.x) <= point.y <= @foot(point.x)
}

// Roughly how far a point is outside the oval whose front is `reach` below the center.
pub fn Bowl.outside(self, point: Vec2, reach: F32) -> F32 {
  radius = vec2(@radius.x, if point.y > @center.y { reach } else { @radius.y * @stretch })
  unit = (point - @center) / radius
  (unit.length() - 1) * (unit.length() + 0.001) / ((unit / radius).length() + 0.001)
}
