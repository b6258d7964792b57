// Where the routes that are shown lie in the picture.
import shading { Vec2, clamp, vec2 }
import ../outlook { Outlook }
import ../rules/drops { Dye }
import ../rules/previews { Forecast }
import ../rules/routes { Crossing, Route }
import ../terraces { Terraces }
import ./bends { Bend }
import ./lanes { Lanes }

// A way across one basin, from a lip or else from its heart.
data Leg { way_in: Size?, way_out: Crossing }

// The lanes that take a leg, and how many more legs the first of them has before the sea.
data Traffic { lanes: Lanes = Lanes {}, to_go: Int }

// `lakes` has the lanes of the routes that would make each basin part of a lake.
pub type Courses { legs: Map<Leg, Traffic> = Map(), pub readonly lakes: Map<Size, Lanes> = Map() }

pub fn Courses.new(outlook: Outlook) -> Courses {
  var courses = Courses {}
  for stream in outlook.streams { courses.add(stream.forecast, stream.dye) }

  // A spring's own basin has no second line, so a spring that's carried shows just its color.
  if outlook.pointed is some(forecast)
      and not outlook.streams.any(stream => stream.forecast == forecast) {
    courses.add(forecast, none)
  }

  courses
}

fn Courses.add(edit self, forecast: Forecast, dye: Dye?) {
  solid = Lanes.of(dye)
  @add_line(forecast.now, solid)
  if forecast.turned() is some(after) { @add_line(after, solid.dotted(), apart_from: forecast.now) }
  for stage in forecast.now.stages {
    if stage.basins.size == 1 { continue }
    for basin in stage.basins { @lakes.get_or_insert(basin, Lanes {}).add(solid) }
  }
}

// Leaves out each leg that the route shares with the one that it's `apart_from`.
fn Courses.add_line(edit self, route: Route, lane: Lanes, apart_from: read Route? = none) {
  shared = Set.of(if apart_from is some(other) { legs_of(other) } else { [] })
  for at, (leg, spills) in legs_of(route) {
    if shared.has((leg, spills)) { continue }
    @legs.get_or_insert(leg, Traffic { to_go: route.path.size - 1 - at }).lanes.add(lane)
  }
}

// Each leg, and whether it ends in a spillway. A stroke that only drowns or bares one leaves the
// line where it was, and that's then the only place where the two routes differ.
fn legs_of(route: Route) -> List<(Leg, Bool)> {
  spillways = route.spillways()
  var legs = List<(Leg, Bool)>(), way_in: Size? = none
  for way_out in route.path {
    legs.push((Leg { way_in, way_out }, spillways.has(way_out.lip)))
    way_in = way_out.lip
  }

  legs
}

pub fn Courses.bends(self, terraces: Terraces) -> List<Bend> {
  @legs.map((leg, traffic) => bend_for(terraces, leg, traffic))
}

// A line crosses each lip squarely, so that its bends join smoothly there.
fn bend_for(terraces: Terraces, leg: Leg, traffic: Traffic) -> Bend {
  Leg { way_in, way_out } = leg
  (from, to) = (
    if way_in is some(lip) { gate(terraces, lip) } else { terraces.bowls[way_out.basin].heart() },
    gate(terraces, way_out.lip),
  )
  reach = clamp((to - from).length() * 0.4, 0.1, 0.6)
  arriving = to + inward(terraces, way_out.lip, way_out.basin) * reach
  leaving = if way_in is some(lip) {
    from + inward(terraces, lip, way_out.basin) * reach
  } else {
    from.mix(arriving, 0.5)
  }

  Bend { from, leaving, arriving, to, lanes: traffic.lanes, to_go: F32(traffic.to_go) }
}

// Where a line goes over a lip, halfway down its wall.
pub fn gate(terraces: Terraces, lip: Size) -> Vec2 {
  terraces.spout(lip).mix(terraces.landing(lip), 0.5)
}

// The way from a lip into a basin beside it.
fn inward(terraces: Terraces, lip: Size, basin: Size) -> Vec2 {
  vec2(0, if terraces.lips[lip].upper == basin { -1 } else { 1 })
}
