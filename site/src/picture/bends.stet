// A route is drawn as a chain of bends, one across each basin on its way.
import shading { Quad, Rgb, Rgba, Vec2, abs, clamp, floor, fract, round, vec2 }
import ./lanes { Lanes, edging, ink_count, lane_count }
import ./paint { inside }

// These are in strands. A strand is the width of one solid line.
const edge_width: F32 = 0.68
const dot_radius: F32 = 0.66
const dot_spacing: F32 = 2.7
const dotted_width: F32 = 2
const arrow_length: F32 = 3.4
const arrow_flare: F32 = 1.3
const arrow_spacing: F32 = 9

// A bend is measured as this many straight pieces.
const piece_count = 10

// A curve that leaves `from` toward `leaving`, and comes to `to` by way of `arriving`. `to_go` is
// how many more bends there are before the sea.
pub data Bend { from: Vec2, leaving: Vec2, arriving: Vec2, to: Vec2, lanes: Lanes, to_go: F32 }

pub fn Bend.point_at(self, share: F32) -> Vec2 {
  middle = @leaving.mix(@arriving, share)
  early = @from.mix(@leaving, share).mix(middle, share)
  early.mix(middle.mix(@arriving.mix(@to, share), share), share)
}

pub fn Bend.quad(self, strand: F32) -> Quad {
  least = @from.min(@leaving).min(@arriving.min(@to))
  most = @from.max(@leaving).max(@arriving.max(@to))
  Quad.rectangle((least + most) / 2, most - least + (@width() + 7) * strand, 0)
}

// Every edge is drawn before any ink, so that lines which meet don't cut into each other.
pub fn Bend.edge_at(self, point: Vec2, strand: F32, pixel_size: F32) -> Rgba {
  edging.with_alpha(inside((@nearest_ink(point, strand).outside - edge_width) * strand, pixel_size))
}

pub fn Bend.ink_at(self, point: Vec2, strand: F32, pixel_size: F32) -> Rgba {
  nearest = @nearest_ink(point, strand)
  nearest.ink.with_alpha(inside(nearest.outside * strand, pixel_size))
}

fn Bend.width(self) -> F32 {
  solid = @lanes.solid().count()
  solid + (@lanes.count() - solid) * dotted_width
}

// How many strands a point is outside the nearest ink.
data Nearest { outside: F32, ink: Rgb }

// The solid lanes lie side by side in one band, with the dotted ones along its flank.
fn Bend.nearest_ink(self, point: Vec2, strand: F32) -> Nearest {
  (place, solid) = (@place_of(point), @lanes.solid().count())
  across = place.aside / strand + @width() / 2
  band = max(abs(across - solid / 2) - solid / 2, place.beyond / strand - 0.25)
  var nearest = Nearest {
    outside: if solid > 0 { min(band, @outside_arrow(point, strand)) } else { 1000 },
    ink: @lanes.solid().ink_at(across),
  }

  spacing = place.length / max(round(place.length / (dot_spacing * strand)), 1)
  off_dot = (fract(place.along / spacing) - 0.5) * spacing / strand
  var side = solid
  for lane in ink_count..lane_count {
    if not @lanes.has(lane) { continue }
    side += dotted_width
    outside = vec2(across - side + dot_radius, off_dot).length() - dot_radius
    if outside < nearest.outside { nearest = Nearest { outside, ink: lanes.ink_of(lane) } }
  }

  nearest
}

// An arrowhead points downstream. From far away only some bends have one, or they'd run together.
fn Bend.outside_arrow(self, point: Vec2, strand: F32) -> F32 {
  stride = floor(arrow_spacing * strand) + 1
  solid = @lanes.solid().count()
  if fract((@to_go + 0.5) / stride) * stride > 1 { return 1000 }
  heading = (@point_at(0.6) - @point_at(0.4)).normalize_or_zero()
  offset = (point - @point_at(0.5)) / strand
  ahead = offset.dot(heading) + arrow_length / 2
  aside = abs(to_the_side(offset, heading) + (@width() - solid) / 2)
  flank = vec2(arrow_length, arrow_flare + 0.5).normalize_or_zero()
  max(max(-ahead, ahead - arrow_length), vec2(aside - solid / 2 - arrow_flare, ahead).dot(flank))
}

// Where a point is beside a bend: how far `along` its `length`, and how far `aside`. `beyond` is
// how far it's past either end.
data Place { along: F32 = 0, aside: F32 = 1000, beyond: F32 = -1000, length: F32 = 0 }

fn Bend.place_of(self, point: Vec2) -> Place {
  var place = Place {}, start = @from
  for piece in 0..piece_count {
    end = @point_at(F32(piece + 1) / piece_count)
    (heading, length) = ((end - start).normalize_or_zero(), (end - start).length())
    ahead = clamp((point - start).dot(heading), 0, length)
    offset = point - start - heading * ahead
    if offset.length() < abs(place.aside) {
      place.along = place.length + ahead
      place.aside = offset.length() * (if to_the_side(offset, heading) < 0 { -1 } else { 1 })
    }

    place.length += length
    start = end
  }

  if place.along <= 0 {
    place.beyond = (@from - point).dot((@leaving - @from).normalize_or_zero())
  } else if place.along >= place.length - 0.0001 {
    place.beyond = (point - @to).dot((@to - @arriving).normalize_or_zero())
  }

  place
}

fn to_the_side(offset: Vec2, heading: Vec2) -> F32 { offset.dot(vec2(heading.y, -heading.x)) }
