// Lays out a hillside. Bowls grow from the summit down like fish scales, each in the highest cleft
// that the earlier ones have left. Wherever one comes out from under another, they share a lip.
import random { Rng }
import shading { Vec2, vec2 }
import ./bowl { Bowl }
import ./land { Land }
import ./rules/stone { Lip, Stone }

pub const basin_count = 1000

const columns_per_unit = 20
const column_count = 100 * columns_per_unit
const narrowest_lip = 4

// Where a lip is in the picture: the stretch of its upper bowl's rim from `left` to `right`.
pub data Span { left: F32, right: F32 }

pub fn Span.middle(self) -> F32 { (@left + @right) / 2 }

// There's a bowl for each basin and a span for each lip. Earlier bowls cover later ones.
pub data Terraces { bowls: List<Bowl>, spans: List<Span>, lips: List<Lip> }

// The lower edge of what has grown so far, in one thin column of the picture. It has a `bowl` if
// that one's rim shows there.
data Edge { y: F32, descent: F32, bowl: Size? }

pub fn lay_out(edit rng: Rng) -> (Terraces, Stone) {
  land = Land { offset: F32(rng.below(500)) }
  var edges =
    List.filled_by(column_count, column => edge_at(land, column, land.skyline(x_of(column)), none))
  var terraces = Terraces { bowls: [], spans: [], lips: [] }
  for _ in 0..basin_count {
    bowl = land.bowl_at(highest_cleft(edges), edit rng)
    terraces.grow(slide_out(bowl, edges), land, edit edges)
  }

  terraces.add_lips(0, edges.map(edge => edge.bowl), none)
  var stone = Stone(terraces.bowls.map(bowl => land.floor(bowl.center)))
  for lip in terraces.lips { stone.add_lip(lip, 16 + rng.below(12)) }

  (terraces, stone)
}

fn x_of(column: Int) -> F32 { (F32(column) + 0.5) / columns_per_unit }

fn column_of(x: F32) -> Int {
  (x * columns_per_unit).round().to_int_clamped(0, column_count)
}

fn edge_at(land: Land, column: Int, y: F32, bowl: Size?) -> Edge {
  Edge { y, descent: land.descent(vec2(x_of(column), y)), bowl }
}

fn highest_cleft(edges: [Edge]) -> Vec2 {
  var best = 0
  for column, edge in edges {
    if edge.descent < edges[best].descent { best = column }
  }

  vec2(x_of(best), edges[best].y)
}

// Moves a bowl out of its cleft until its front is in the open, and stretches it to fill the gap.
fn slide_out(bowl: Bowl, edges: [Edge]) -> Bowl {
  reach = bowl.radius.x * 0.62
  var shift: F32 = 0.1
  for column in column_of(bowl.center.x - reach)..column_of(bowl.center.x + reach) {
    shift = max(shift, edges[column].y + 0.26 - bowl.front(x_of(column)))
  }

  Bowl { ..bowl, center: bowl.center + vec2(0, shift), stretch: 1 + 1.5 * shift / bowl.radius.y }
}

fn Terraces.grow(edit self, bowl: Bowl, land: Land, edit edges: List<Edge>) {
  basin = @bowls.size
  @bowls.push(bowl)
  first = column_of(bowl.center.x - bowl.radius.x)
  var above = List<Size?>()
  for column in first..column_of(bowl.center.x + bowl.radius.x) {
    (x, edge) = (x_of(column), edges[column])

    // A drop has to land where the bowl's water can be seen.
    has_room = bowl.back(x) < edge.y < bowl.front(x) - 0.1
    above.push(if has_room { edge.bowl } else { none })
    if bowl.foot(x) > edge.y {
      rim: Size? = if bowl.front(x) > edge.y + 0.05 { basin } else { none }
      edges[column] = edge_at(land, column, bowl.foot(x), rim)
    }
  }

  @add_lips(first, above, basin)
}

// `above` says which bowl overhangs each column from `first` on. Each long run of one is a lip.
fn Terraces.add_lips(edit self, first: Int, above: [Size?], lower: Size?) {
  var start = 0
  for end in 1..=above.size {
    if end < above.size and above[end] == above[start] { continue }
    if end - start >= narrowest_lip and above[start] is some(upper) {
      @lips.push(Lip { upper, lower })
      @spans.push(Span { left: x_of(first + start), right: x_of(first + end - 1) })
    }

    start = end
  }
}

// The point of the rim where a lip is lowest.
pub fn Terraces.spout(self, lip: Size) -> Vec2 {
  x = @spans[lip].middle()
  vec2(x, @bowls[@lips[lip].upper].front(x))
}

// The basin that's seen at this point.
pub fn Terraces.basin_at(self, point: Vec2) -> Size? {
  @bowls.find_where(bowl => bowl.covers(point))
}
