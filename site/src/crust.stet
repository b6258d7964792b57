// Running water leaves mineral on the lips that it crosses. So a spillway slowly rises until
// another is lower, and streams wander over the hill by themselves. A lip that has grown too tall
// breaks.
import ./rules/hill { Hill }
import ./rules/stone { Stone }

must only panic explicitly

// A lip rises by `growth` each time that this many more drops have spilled over it.
const drops_per_layer = 450
const growth = 2

// A lip that grows to this rise breaks down to `broken_rise`. One that's built higher stays as it
// is.
const breaking_rise = 40
const broken_rise = 17

// `drops_until_layer` has a countdown for each lip.
pub type Crust { pub readonly drops_until_layer: List<Int> }
  // No countdown slips past zero, which would stop that lip from ever growing again.
  claim every drops in @drops_until_layer { 1 <= drops <= 450 }

// The countdowns are staggered, or all the lips of a stream would rise at once.
pub fn Crust.new(lip_count: Size) -> Crust {
  Crust {
    drops_until_layer: List.filled_by(
      lip_count,
      lip => drops_per_layer - lip * 61 % drops_per_layer,
    ),
  }
}

pub fn Crust.restore(lip_count: Size, countdowns: [Int]) -> Crust? {
  claim (result is not none)
    == (countdowns.size == lip_count and every drops in countdowns { 1 <= drops <= 450 })
  claim if result is some(crust) { crust.drops_until_layer == countdowns }

  if countdowns.size != lip_count { return none }
  if not countdowns.all(drops => 1 <= drops <= drops_per_layer) { return none }
  Crust { drops_until_layer: countdowns }
}

// Call this after each tick of the hill.
pub fn Crust.grow(edit self, edit hill: Hill) {
  proved require @drops_until_layer.size == hill.stone.lips.size
  claim @drops_until_layer.size == old @drops_until_layer.size
  claim hill.is_only_carved_from(old hill)
  claim is_weathered(old hill.stone, hill.stone, (old hill).just_crossed())

  for lip in hill.just_crossed() {
    @drops_until_layer[lip] -= 1
    if @drops_until_layer[lip] == 0 {
      @drops_until_layer[lip] = drops_per_layer
      rise = hill.stone.rise(lip)
      hill.carve(lip, after_layer(rise) - rise)
    }
  }
}

// Only a lip that water has crossed may change. A dam stands, and no other lip becomes one.
pub spec fn is_weathered(before: Stone, after: Stone, crossed: [Size]) -> Bool {
  after.lips == before.lips and after.floors == before.floors and every lip in 0..before.lips.size {
    if crossed.has(lip) and before.rise(lip) < 40 {
      after.rise(lip) < 40
    } else {
      after.heights[lip] == before.heights[lip]
    }
  }
}

fn after_layer(rise: Int) -> Int {
  if rise >= breaking_rise { return rise }
  if rise + growth >= breaking_rise { broken_rise } else { rise + growth }
}
