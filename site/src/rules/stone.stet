// The dry hill: basins, and the lips that link them. Both are known by their positions in lists.
// Heights are counted in drops, since one drop raises the water in any basin by one.

must only panic explicitly

// A lip can be built this far above the higher of the floors beside it.
pub const tallest_rim = 96

// Floors are kept this near to zero so that no level can overflow. The page's are below 1,000.
const farthest_floor = 1 << 40

// The low point of the rim between two basins. With no `lower` basin, it leads off the hill.
pub data Lip { upper: Size, lower: Size? }

pub fn Lip.touches(self, basin: Size) -> Bool {
  claim result == [some(@upper), @lower].has(some(basin))

  @upper == basin or @lower == basin
}

// What lies on the other side from this basin.
pub fn Lip.across(self, basin: Size) -> Size? {
  claim if @touches(basin) {
    (@upper == basin and result == @lower) or (@lower == basin and result == @upper)
  }

  if basin == @upper { @lower } else { @upper }
}

// `heights` has an entry for each lip, and `rims` lists the lips around each basin.
pub type Stone {
  pub readonly floors: List<Int>,
  pub readonly rims: List<List<Size>>,
  pub readonly lips: List<Lip> = [],
  pub readonly heights: List<Int> = [],
}
  claim @rims.size == @floors.size and @heights.size == @lips.size
  claim every floor in @floors { -farthest_floor <= floor <= farthest_floor }
  // A basin's rim has all of the lips that touch it, and no others.
  claim every basin, rim in @rims {
    every id in rim { id < @lips.size and @lips[id].touches(basin) }
  }
  claim every id, lip in @lips { lip.upper < @floors.size and @rims[lip.upper].has(id) }
  claim every id, lip in @lips {
    if lip.lower is some(lower) {
      lower < @floors.size and lower != lip.upper and @rims[lower].has(id)
    }
  }
  // No notch goes through a floor, and no rim grows without limit.
  claim every id, lip in @lips { 1 <= @heights[id] - footing(@floors, lip) <= tallest_rim }

// The higher of the floors beside a lip.
fn footing(floors: [Int], lip: Lip) -> Int {
  require lip.upper < floors.size and (lip.lower else lip.upper) < floors.size
  claim every basin, floor in floors {
    if lip.touches(basin) { floor <= result }
  }

  claim any basin, floor in floors { lip.touches(basin) and floor == result }

  max(floors[lip.upper], floors[lip.lower else lip.upper])
}

pub fn Stone.new(floors: [Int]) -> Stone {
  require floors.all(floor => -farthest_floor <= floor <= farthest_floor)
  claim result.floors == floors and result.lips.is_empty()

  Stone { floors, rims: List.filled(floors.size, List<Size>()) }
}

pub fn Stone.add_lip(edit self, lip: Lip, rise: Int) {
  require lip.upper < @floors.size and 1 <= rise <= tallest_rim
  require if lip.lower is some(lower) { lower < @floors.size and lower != lip.upper }
  claim @floors == old @floors and @lips == old @lips + [lip]
  claim @heights == old @heights + [footing(@floors, lip) + rise]

  @rims[lip.upper].push(@lips.size)
  if lip.lower is some(lower) { @rims[lower].push(@lips.size) }
  @heights.push(footing(@floors, lip) + rise)
  @lips.push(lip)
}

// How far a lip stands above the higher of the floors beside it.
pub fn Stone.rise(self, lip: Size) -> Int {
  require lip < @lips.size
  claim 1 <= result <= 96 and footing(@floors, @lips[lip]) + result == @heights[lip]

  @heights[lip] - footing(@floors, @lips[lip])
}

// Builds a lip up, or notches it if `change` is negative, as far as the limits allow.
pub fn Stone.carve(edit self, lip: Size, change: Int) {
  require lip < @lips.size
  claim @rise(lip) == (old @rise(lip) + change).clamp(1, tallest_rim)
  claim every other in 0..@lips.size { other == lip or @heights[other] == old @heights[other] }
  claim identical(self, Stone { ..old self, heights: @heights })

  @heights[lip] += change.clamp(1 - @rise(lip), tallest_rim - @rise(lip))
}

// Whether there's a height for each lip, and each is within its limits.
pub fn Stone.allows(self, heights: [Int]) -> Bool {
  claim result
    == (heights.size == @lips.size
      and every id, lip in @lips { 1 <= heights[id] - footing(@floors, lip) <= 96 })

  if heights.size != @lips.size { return false }
  for id, lip in @lips {
    floor = footing(@floors, lip)
    if not (floor < heights[id] <= floor + tallest_rim) { return false }
  }

  true
}

pub fn Stone.set_heights(edit self, heights: [Int]) {
  proved require @allows(heights)
  claim identical(self, Stone { ..old self, heights })

  @heights = copy heights
}
