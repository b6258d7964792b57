// Routes as they are, and as they would be after a stroke that hasn't been made.
import ./hill { Hill }
import ./routes { Relief, Route }

must only panic explicitly

// What a tool would do to a lip.
pub data Stroke { lip: Size, change: Int }

// `after` is the route that a stroke would give, if one is being previewed.
pub data Forecast { now: Route, after: Route? }

// The route that the stroke would give, if that has other spillways.
pub fn Forecast.turned(self) -> read Route? {
  if @after is some(after) and after.spillways() != @now.spillways() { after } else { none }
}

// A hill as it stands, and a copy on which a stroke has been tried.
pub type Preview { pub readonly now: Relief, pub readonly after: Relief? }
  claim if @after is some(after) { after.levels.size == @now.levels.size }

pub fn Preview.new(hill: Hill, stroke: Stroke?) -> Preview {
  require if stroke is some(next) { next.lip < hill.stone.lips.size }

  now = Relief(hill.stone, hill.water)
  next = stroke else return Preview { now, after: none }
  var carved = hill.stone
  carved.carve(next.lip, next.change)
  Preview { now, after: Relief(carved, hill.water) }
}

pub fn Preview.forecast(self, basin: Size) -> Forecast? {
  require basin < @now.levels.size

  after = if @after is some(relief) { Route.from(relief, basin) } else { none }
  Forecast { now: try Route.from(@now, basin), after }
}

// A preview is exactly the route that the stroke then gives, and the route beside it is the hill's.
pub proof fn comes_true(hill: Hill, stroke: Stroke, basin: Size) {
  require stroke.lip < hill.stone.lips.size and basin < hill.water.size
  claim if Preview(hill, stroke).forecast(basin) is some(forecast) {
    forecast.now == route_of(hill, basin)
      and forecast.after == route_of(struck(hill, stroke), basin)
  }
}

fn route_of(hill: Hill, basin: Size) -> Route? {
  require basin < hill.water.size

  Route.from(Relief(hill.stone, hill.water), basin)
}

fn struck(take hill: Hill, stroke: Stroke) -> Hill {
  require stroke.lip < hill.stone.lips.size

  var carved = hill
  carved.carve(stroke.lip, stroke.change)
  carved
}
