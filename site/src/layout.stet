// Lays out a hillside. Bowls are added from the summit down like fish scales, each in the highest
// cleft that the earlier ones have left. Wherever one comes out from under another, they share a
// lip.
import random { Rng }
import shading { Vec2, clamp, vec2 }
import ./bowl { Bowl }
import ./land { Land, extent }
import ./rules/stone { Lip, Stone }
import ./terraces { Span, Terraces }

const basin_count = 1000

// A new lip stands about this many drops above its floor.
const usual_rise = 22

const columns_per_unit = 20
const column_count = extent.x.to_int_clamped() * columns_per_unit

// A lip is at least this many columns wide.
const narrowest_lip = 4

// The lower edge of the bowls so far, in one thin column of the picture. It has a `bowl` if
// that one's rim shows there.
data Edge { y: F32, descent: F32, bowl: Size? }

pub fn lay_out(edit rng: Rng) -> (Terraces, Stone) {
  claim result.0.shows(result.1) and result.1.floors.size == 1000

  // About one hillside in seven has a bowl with no way down, and is laid out again.
  var terraces = lay_bowls(edit rng)
  while Set.of(terraces.lips.map(lip => lip.upper)).size < basin_count {
    terraces = lay_bowls(edit rng)
  }

  var stone = Stone(floors_of(terraces))
  for lip in terraces.lips { stone.add_lip(lip, usual_rise - 6 + rng.below(12)) }

  (terraces, stone)
}

fn lay_bowls(edit rng: Rng) -> Terraces {
  claim result.bowls.size == basin_count and result.spans.size == result.lips.size

  land = Land { offset: F32(rng.below(500)) }
  var edges = List.filled_by(column_count, column => {
    edge_at(land, column, land.skyline(x_of(column)), none)
  })

  var terraces = Terraces { land }
  for _ in 0..basin_count {
    bowl = land.bowl_at(highest_cleft(edges), edit rng)
    add_bowl(edit terraces, nestle(bowl, edges), edit edges)
  }

  terraces.shore = land.descent(highest_cleft(edges))
  add_lips(edit terraces, 0, edges.map(edge => edge.bowl), none)
  order = List.filled_by(terraces.lips.size, id => id).sorted_by(id => terraces.lips[id].upper)
  Terraces {
    ..terraces,
    lips: order.map(id => terraces.lips[id]),
    spans: order.map(id => terraces.spans[id]),
  }
}

// Floors follow the land, but a basin that's drawn below a tall wall is never above the one behind
// it.
fn floors_of(terraces: Terraces) -> List<Int> {
  claim result.size == terraces.bowls.size

  var floors = terraces.bowls.map(bowl => terraces.land.floor(bowl.center))
  for id, lip in terraces.lips {
    lower = lip.lower else continue
    if terraces.landing(id).y - terraces.spout(id).y > 0.3 {
      floors[lower] = min(floors[lower], floors[lip.upper] - 12)
    }
  }

  floors
}

fn x_of(column: Int) -> F32 { (F32(column) + 0.5) / columns_per_unit }

fn column_of(x: F32) -> Int {
  (x * columns_per_unit).round().to_int_clamped(0, column_count)
}

fn edge_at(land: Land, column: Int, y: F32, bowl: Size?) -> Edge {
  Edge { y, descent: land.descent(vec2(x_of(column), y)), bowl }
}

fn highest_cleft(edges: [Edge]) -> Vec2 {
  var best = 0
  for column, edge in edges {
    if edge.descent < edges[best].descent { best = column }
  }

  vec2(x_of(best), edges[best].y)
}

// Tries a bowl in several places that cover its cleft, and keeps the one where it sits highest.
fn nestle(bowl: Bowl, edges: [Edge]) -> Bowl {
  tries = List.filled_by(9, i => {
    aside = vec2(F32(i - 4) * 0.15 * bowl.radius.x, 0)
    slide_out(Bowl { ..bowl, center: bowl.center + aside }, edges)
  })

  tries.min_by(tried => (tried.center.y * 100).to_int_clamped()) else panic("there are nine tries")
}

// Moves a bowl down until its front is in the open, and stretches it back to fill the gap.
fn slide_out(bowl: Bowl, edges: [Edge]) -> Bowl {
  reach = bowl.radius.x * 0.5
  var shift: F32 = 0.1
  for column in column_of(bowl.center.x - reach)..column_of(bowl.center.x + reach) {
    shift = max(shift, edges[column].y + bowl.radius.y * 0.8 - bowl.front(x_of(column)))
  }

  stretch = clamp(1.6 * shift / bowl.radius.y, 0.8, 2.4)
  Bowl { ..bowl, center: bowl.center + vec2(0, shift), stretch }
}

fn add_bowl(edit terraces: Terraces, bowl: Bowl, edit edges: List<Edge>) {
  claim terraces.bowls.size == old terraces.bowls.size + 1

  basin = terraces.bowls.size
  terraces.bowls.push(bowl)
  first = column_of(bowl.center.x - bowl.radius.x)
  var above = List<Size?>()
  for column in first..column_of(bowl.center.x + bowl.radius.x) {
    (x, edge) = (x_of(column), edges[column])

    // A drop has to land where the bowl's water can be seen.
    has_room = bowl.back(x) < edge.y < bowl.front(x) - 0.1
    above.push(if has_room { edge.bowl } else { none })
    if bowl.foot(x) > edge.y {
      rim: Size? = if bowl.front(x) > edge.y + 0.05 { basin } else { none }
      edges[column] = edge_at(terraces.land, column, bowl.foot(x), rim)
    }
  }

  add_lips(edit terraces, first, above, basin)
}

// `above` says which bowl overhangs each column from `first` on. Each long run of one is a lip.
fn add_lips(edit terraces: Terraces, first: Int, above: [Size?], lower: Size?) {
  var start = 0
  for end in 1..=above.size {
    if end < above.size and above[end] == above[start] { continue }
    if end - start >= narrowest_lip and above[start] is some(upper) {
      terraces.lips.push(Lip { upper, lower })
      terraces.spans.push(Span { left: x_of(first + start), right: x_of(first + end - 1) })
    }

    start = end
  }
}
