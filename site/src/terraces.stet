// Where each basin and lip is in the picture.
import shading { Vec2, clamp, vec2 }
import ./bowl { Bowl }
import ./land { Land }
import ./rules/stone { Lip, Stone }

// Where a lip is in the picture: the stretch of its upper bowl's rim from `left` to `right`.
pub data Span { left: F32, right: F32 }

pub fn Span.middle(self) -> F32 { (@left + @right) / 2 }

// There's a bowl for each basin and a span for each lip. Earlier bowls cover later ones, and the
// lips are in the order of their upper bowls. `shore` is the land's descent where it meets the sea.
pub data Terraces {
  land: Land,
  shore: F32 = 0,
  bowls: List<Bowl> = [],
  spans: List<Span> = [],
  lips: List<Lip> = [],
}

pub spec fn Terraces.shows(self, stone: Stone) -> Bool {
  @bowls.size == stone.floors.size and @lips == stone.lips and @spans.size == @lips.size
}

// The point of the rim where a lip is lowest.
pub fn Terraces.spout(self, lip: Size) -> Vec2 {
  x = @spans[lip].middle()
  vec2(x, @bowls[@lips[lip].upper].front(x))
}

// The point at the foot of the wall below a lip.
pub fn Terraces.landing(self, lip: Size) -> Vec2 {
  x = @spans[lip].middle()
  vec2(x, @bowls[@lips[lip].upper].foot(x))
}

// The basin that's seen at this point.
pub fn Terraces.basin_at(self, point: Vec2) -> Size? {
  @bowls.find_where(bowl => bowl.covers(point))
}

pub fn Terraces.nearest_basin(self, point: Vec2) -> Size {
  claim result < @bowls.size or @bowls.is_empty()

  if @basin_at(point) is some(basin) { return basin }
  var best: Size = 0
  for basin, bowl in @bowls {
    if (bowl.center - point).length() < (@bowls[best].center - point).length() { best = basin }
  }

  best
}

// How far a point is from a lip's stretch of rim and wall.
pub fn Terraces.distance_to(self, lip: Size, point: Vec2) -> F32 {
  x = clamp(point.x, @spans[lip].left, @spans[lip].right)
  bowl = @bowls[@lips[lip].upper]
  (vec2(x, clamp(point.y, bowl.front(x), bowl.foot(x))) - point).length()
}

// The lip that's nearest to a point, if any is within reach.
pub fn Terraces.lip_near(self, point: Vec2, reach: F32) -> Size? {
  claim if result is some(lip) { lip < @spans.size }

  var best: Size? = none, least = reach
  for lip, span in @spans {
    if max(span.left - point.x, point.x - span.right) >= least { continue }
    distance = @distance_to(lip, point)
    if distance < least { (best, least) = (lip, distance) }
  }

  best
}
