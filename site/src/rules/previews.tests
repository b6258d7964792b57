import ./model { Basin, Change, Gap, Height, Step }
import ./routes { a, a_b, a_c, b, b_d, c, c_d, d_sea, route_on, small_hill }

// The lip's new height, the route's new spillways and room, and whether it's turned.
fn preview(basin: Size, lip: Size, change: Int) -> (Int, List<Size>, Int, Bool) {
  tried = Preview(small_hill(), Stroke { lip, change })
  forecast = tried.forecast(basin) else panic("there's a route")
  (some(relief), some(after)) = (tried.after, forecast.after) else panic("there's a stroke")
  expect forecast.now == route_on(small_hill(), basin)
  (relief.stone.rise(lip), after.spillways(), after.room, forecast.turned() is not none)
}

test "a notch would draw the route through it" {
  expect preview(a, a_c, -12) == (3, [a_c, c_d, d_sea], 25, true)
}

test "a raised rim would make a lake, which spills from upstream" {
  expect preview(each(a, b), b_d, 12) == (27, [a_c, c_d, d_sea], 62, true)
}

test "a stroke that leaves the spillways as they are turns nothing, but may change the room" {
  expect preview(a, a_c, 12) == (27, [a_b, b_d, d_sea], 35, false)
  expect preview(a, b_d, -12) == (3, [a_b, b_d, d_sea], 23, false)
  expect route_on(small_hill(), c).room == 22
  expect preview(c, c_d, -12) == (1, [c_d, d_sea], 11, false)
}

test "with no stroke there's just the route" {
  expect Preview(small_hill(), none).forecast(a)
    == Forecast { now: route_on(small_hill(), a), after: none }
}

test "a preview is the route that the stroke then gives" (
  floors: List<Height>,
  gaps: List<Gap>,
  steps: List<Step>,
  basin: Basin,
  choice: u8,
  change: Change,
) {
  var hill = model.build(floors, gaps)
  model.play(edit hill, steps)
  lip = choice % hill.stone.lips.size
  forecast = Preview(hill, Stroke { lip, change }).forecast(basin)
  hill.carve(lip, change)
  expect forecast is some(found) and found.after == route_on(hill, basin)
}
