// Lays out a hillside. Bowls grow from the summit down like fish scales, each in the highest cleft
// that the earlier ones have left. Wherever one comes out from under another, they share a lip.
import random { Rng }
import shading { Vec2, clamp, vec2 }
import ./bowl { Bowl }
import ./land { Land }
import ./rules/stone { Lip, Stone }

pub const basin_count = 1000

// A new lip stands about this many drops above its floor.
pub const usual_rise = 22

const columns_per_unit = 20
const column_count = 88 * columns_per_unit
const narrowest_lip = 4

// Where a lip is in the picture: the stretch of its upper bowl's rim from `left` to `right`.
pub data Span { left: F32, right: F32 }

pub fn Span.middle(self) -> F32 { (@left + @right) / 2 }

// There's a bowl for each basin and a span for each lip. Earlier bowls cover later ones, and the
// lips are in the order of their upper bowls. `shore` is the land's descent where it meets the sea.
pub data Terraces {
  land: Land,
  shore: F32 = 0,
  bowls: List<Bowl> = [],
  spans: List<Span> = [],
  lips: List<Lip> = [],
}

// The lower edge of what has grown so far, in one thin column of the picture. It has a `bowl` if
// that one's rim shows there.
data Edge { y: F32, descent: F32, bowl: Size? }

pub fn lay_out(edit rng: Rng) -> (Terraces, Stone) {
  // About one hillside in seven has a bowl with no way down, and is grown again.
  var terraces = grow_hillside(edit rng)
  while Set.of(terraces.lips.map(lip => lip.upper)).size < basin_count {
    terraces = grow_hillside(edit rng)
  }

  var stone = Stone(terraces.floors())
  for lip in terraces.lips { stone.add_lip(lip, usual_rise - 6 + rng.below(12)) }

  (terraces, stone)
}

fn grow_hillside(edit rng: Rng) -> Terraces {
  land = Land { offset: F32(rng.below(500)) }
  var edges = List.filled_by(column_count, column => {
    edge_at(land, column, land.skyline(x_of(column)), none)
  })

  var terraces = Terraces { land }
  for _ in 0..basin_count {
    bowl = land.bowl_at(highest_cleft(edges), edit rng)
    terraces.grow(nestle(bowl, edges), edit edges)
  }

  terraces.shore = land.descent(highest_cleft(edges))
  terraces.add_lips(0, edges.map(edge => edge.bowl), none)
  order = List.filled_by(terraces.lips.size, id => id).sorted_by(id => terraces.lips[id].upper)
  Terraces {
    ..terraces,
    lips: order.map(id => terraces.lips[id]),
    spans: order.map(id => terraces.spans[id]),
  }
}

// Floors follow the land, but a basin that's drawn below a tall wall is never above the one behind
// it.
fn Terraces.floors(self) -> List<Int> {
  var floors = @bowls.map(bowl => @land.floor(bowl.center))
  for id, lip in @lips {
    lower = lip.lower else continue
    if @landing(id).y - @spout(id).y > 0.3 {
      floors[lower] = min(floors[lower], floors[lip.upper] - 12)
    }
  }

  floors
}

fn x_of(column: Int) -> F32 { (F32(column) + 0.5) / columns_per_unit }

fn column_of(x: F32) -> Int {
  (x * columns_per_unit).round().to_int_clamped(0, column_count)
}

fn edge_at(land: Land, column: Int, y: F32, bowl: Size?) -> Edge {
  Edge { y, descent: land.descent(vec2(x_of(column), y)), bowl }
}

fn highest_cleft(edges: [Edge]) -> Vec2 {
  var best = 0
  for column, edge in edges {
    if edge.descent < edges[best].descent { best = column }
  }

  vec2(x_of(best), edges[best].y)
}

// Tries a bowl in several places that cover its cleft, and keeps the one where it sits highest.
fn nestle(bowl: Bowl, edges: [Edge]) -> Bowl {
  tries = List.filled_by(9, i => {
    aside = vec2(F32(i - 4) * 0.15 * bowl.radius.x, 0)
    slide_out(Bowl { ..bowl, center: bowl.center + aside }, edges)
  })

  tries.min_by(tried => (tried.center.y * 100).to_int_clamped()) else panic("there are nine tries")
}

// Moves a bowl down until its front is in the open, and stretches it back to fill the gap.
fn slide_out(bowl: Bowl, edges: [Edge]) -> Bowl {
  reach = bowl.radius.x * 0.5
  var shift: F32 = 0.1
  for column in column_of(bowl.center.x - reach)..column_of(bowl.center.x + reach) {
    shift = max(shift, edges[column].y + bowl.radius.y * 0.8 - bowl.front(x_of(column)))
  }

  stretch = clamp(1.6 * shift / bowl.radius.y, 0.8, 2.4)
  Bowl { ..bowl, center: bowl.center + vec2(0, shift), stretch }
}

fn Terraces.grow(edit self, bowl: Bowl, edit edges: List<Edge>) {
  basin = @bowls.size
  @bowls.push(bowl)
  first = column_of(bowl.center.x - bowl.radius.x)
  var above = List<Size?>()
  for column in first..column_of(bowl.center.x + bowl.radius.x) {
    (x, edge) = (x_of(column), edges[column])

    // A drop has to land where the bowl's water can be seen.
    has_room = bowl.back(x) < edge.y < bowl.front(x) - 0.1
    above.push(if has_room { edge.bowl } else { none })
    if bowl.foot(x) > edge.y {
      rim: Size? = if bowl.front(x) > edge.y + 0.05 { basin } else { none }
      edges[column] = edge_at(@land, column, bowl.foot(x), rim)
    }
  }

  @add_lips(first, above, basin)
}

// `above` says which bowl overhangs each column from `first` on. Each long run of one is a lip.
fn Terraces.add_lips(edit self, first: Int, above: [Size?], lower: Size?) {
  var start = 0
  for end in 1..=above.size {
    if end < above.size and above[end] == above[start] { continue }
    if end - start >= narrowest_lip and above[start] is some(upper) {
      @lips.push(Lip { upper, lower })
      @spans.push(Span { left: x_of(first + start), right: x_of(first + end - 1) })
    }

    start = end
  }
}

// The point of the rim where a lip is lowest.
pub fn Terraces.spout(self, lip: Size) -> Vec2 {
  x = @spans[lip].middle()
  vec2(x, @bowls[@lips[lip].upper].front(x))
}

// The point at the foot of the wall below a lip.
pub fn Terraces.landing(self, lip: Size) -> Vec2 {
  x = @spans[lip].middle()
  vec2(x, @bowls[@lips[lip].upper].foot(x))
}

// The basin that's seen at this point.
pub fn Terraces.basin_at(self, point: Vec2) -> Size? {
  @bowls.find_where(bowl => bowl.covers(point))
}

pub fn Terraces.nearest_basin(self, point: Vec2) -> Size {
  if @basin_at(point) is some(basin) { return basin }
  var best: Size = 0
  for basin, bowl in @bowls {
    if (bowl.center - point).length() < (@bowls[best].center - point).length() { best = basin }
  }

  best
}

// The lip whose stretch of rim or wall is nearest to a point, if any is within reach.
pub fn Terraces.lip_near(self, point: Vec2, reach: F32) -> Size? {
  var best: Size? = none, least = reach
  for lip, span in @spans {
    x = clamp(point.x, span.left, span.right)
    if (x - point.x).abs() >= least { continue }
    bowl = @bowls[@lips[lip].upper]
    distance = (vec2(x, clamp(point.y, bowl.front(x), bowl.foot(x))) - point).length()
    if distance < least { (best, least) = (lip, distance) }
  }

  best
}
