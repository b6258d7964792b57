// Which part of the picture is in the window.
import shading { Camera2d, Vec2, vec2 }
import extra/gestures { Motion }
import extra/zoomable/zoom { Extent, Zoom, point_at }
import ./land { extent }

pub const closest = 12.0

// The window's size is in CSS pixels, as a pointer's position is. It's a placeholder until the
// first resize.
pub type Camera {
  pub readonly zoom: Zoom,
  pub readonly width: F64 = 1.0,
  pub readonly height: F64 = 1.0,
  is_sized: Bool = false,
}

pub fn Camera.new() -> Camera { Camera { zoom: Zoom() } }

pub fn Camera.resize(edit self, width: F64, height: F64) {
  // The whole hill would be tiny on an upright phone, so that starts closer.
  if not @is_sized and height > width { @zoom = Zoom(min(1.2 * height / width, closest)) }
  (@width, @height) = (max(width, 2.0), max(height, 2.0))
  @is_sized = true
}

pub fn Camera.follow(edit self, motion: Motion) {
  (across, down) = @extents()
  @zoom.follow(motion, across, down, closest)
}

// The point of the picture that's at this position in the window.
pub fn Camera.point_under(self, x: F64, y: F64) -> Vec2 {
  (across, down) = @extents()
  extent * vec2(
    F32(point_at(x, @zoom.x, @zoom.scale, across)),
    F32(point_at(y, @zoom.y, @zoom.scale, down)),
  )
}

pub fn Camera.in_view(self) -> Camera2d {
  top_left = @point_under(0.0, 0.0)
  Camera2d { top_left, size: @point_under(@width, @height) - top_left }
}

fn Camera.extents(self) -> (Extent, Extent) {
  fit = min(@width / F64(extent.x), @height / F64(extent.y))
  (Extent(@width, F64(extent.x) * fit), Extent(@height, F64(extent.y) * fit))
}
