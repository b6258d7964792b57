// The water that's there to stay. What stands above an outlet is only passing through, and comes
// and goes with every drop, so routes leave it out.
import ./drops { Drops }
import ./pools { is_drowned, level }
import ./stone { Stone }

must only panic explicitly

// A lip inside a lake, and the basins on its two sides.
data Strait { height: Int, upper: Size, lower: Size }

// Each basin's level if all the water above an outlet were lifted away. A lake may part as it
// sinks, and the water behind each of its lips then stays.
pub fn standing_levels(stone: Stone, water: [Drops]) -> List<Int> {
  require water.size == stone.floors.size
  claim terminates
  claim result.size == water.size

  // No water is counted that isn't there.
  claim every basin, height in result { height <= level(stone, water, basin) }

  names = pool_names(stone, water)
  var brims = List.filled(water.size, Int.max_value()), straits = List<Strait>()
  for id, lip in stone.lips {
    height = stone.heights[id]
    if lip.lower is some(lower) and names[lower] == names[lip.upper] {
      straits.push(Strait { height, upper: lip.upper, lower })
    } else {
      brims[lip.upper] = min(brims[lip.upper], height)
      if lip.lower is some(lower) { brims[lower] = min(brims[lower], height) }
    }
  }

  spread(edit brims, straits)
  List.filled_by(water.size, basin => min(level(stone, water, basin), brims[basin]))
}

// Names each basin's pool by its first basin.
fn pool_names(stone: Stone, water: [Drops]) -> List<Int> {
  proved require water.size == stone.floors.size
  claim result.size == water.size

  var names = List.filled_by(water.size, basin => Int(basin)), drowned = List<Strait>()
  for id, lip in stone.lips {
    if lip.lower is some(lower) and is_drowned(stone, water, id) {
      // A name crosses any drowned lip, however high.
      drowned.push(Strait { height: 0, upper: lip.upper, lower })
    }
  }

  spread(edit names, drowned)
  names
}

// Lowers each basin's mark to its neighbor's, but never to below the strait between them.
fn spread(edit marks: List<Int>, straits: [Strait]) {
  proved require every strait in straits { strait.upper < marks.size and strait.lower < marks.size }
  claim marks.size == old marks.size

  var is_done = false
  while not is_done {
    decreases (marks.sum(mark => mark - Int.min_value()), if is_done { 0 } else { 1 })

    is_done = true
    for strait in straits {
      (upper, lower) = (marks[strait.upper], marks[strait.lower])
      least = max(min(upper, lower), strait.height)
      if max(upper, lower) <= least { continue }
      marks[if upper > lower { strait.upper } else { strait.lower }] = least
      is_done = false
    }
  }
}
