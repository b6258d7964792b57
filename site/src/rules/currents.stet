// How water moves inside a lake. It goes a drop at a time, between neighbors, so that colors spread
// from where they came in.
import random { Rng }
import ./counts { too_many }
import ./drops { Drops, Dye }
import ./pools { Pool, level }
import ./stone { Stone }

must only panic explicitly

pub spec fn amount(water: [Drops], dye: Dye) -> Int { water.sum(drops => drops.count(dye)) }

// Whether water has only moved among these basins, with no drop of any color made or lost.
pub spec fn is_rearranged(before: [Drops], after: [Drops], basins: [Size]) -> Bool {
  after.size == before.size
    and every dye: Dye { amount(after, dye) == amount(before, dye) }
    and every basin, drops in after {
      basins.any(member => member == basin) or drops == before[basin]
    }
}

// Whether each basin that has sunk still stands at least as high as one of its own lips.
pub spec fn is_held_back(stone: Stone, before: [Drops], after: [Drops]) -> Bool {
  before.size == stone.floors.size
    and after.size == before.size
    and every basin, rim in stone.rims {
      after[basin].total() >= before[basin].total()
        or any lip in rim { level(stone, after, basin) >= stone.heights[lip] }
    }
}

// Whether none of these basins has risen above the highest level that any of them had.
pub spec fn is_not_heaped(stone: Stone, before: [Drops], after: [Drops], basins: [Size]) -> Bool {
  every basin in basins {
    any other in basins { level(stone, after, basin) <= level(stone, before, other) }
  }
}

// Moves a lake toward one level. If its drops don't divide evenly, the first odd one goes to the
// basin that's at `favored` in its list.
pub fn level_out(stone: Stone, edit water: List<Drops>, lake: Pool, favored: Size?, edit rng: Rng) {
  proved require lake.is_whole(stone, water)
  claim is_rearranged(old water, water, lake.basins)
  claim is_held_back(stone, old water, water)
  claim is_not_heaped(stone, old water, water, lake.basins)

  // The links form a tree. Spare drops are gathered toward its root, and then dealt back out.
  var spare =
    spare_drops(lake.basins.map(basin => level(stone, water, basin)), favored) else too_many()
  for i, link in reverse lake.links {
    invariant is_held_back(stone, old water, water)
    invariant is_not_heaped(stone, old water, water, lake.basins)

    // A basin only gains until its own turn, so each link is still drowned when it's poured over.
    invariant reach_their_links(stone, water, lake, 0)
    invariant every member in 0..=i {
      water[lake.basins[member]].total() >= (old water)[lake.basins[member]].total()
    }

    (child, parent) = (lake.basins[i + 1], lake.basins[link.parent])
    spare[link.parent] = spare[link.parent].checked_add(spare[i + 1]) else too_many()
    pour(stone, edit water, link.lip, child, parent, spare[i + 1], edit rng)
  }

  for i, link in lake.links {
    invariant reach_their_links(stone, water, lake, i)
    invariant is_not_heaped(stone, old water, water, lake.basins)

    (child, parent) = (lake.basins[i + 1], lake.basins[link.parent])
    lacking = spare[i + 1].checked_mul(-1) else too_many()
    pour(stone, edit water, link.lip, parent, child, lacking, edit rng)
  }
}

// Whether the basin of each link from `first` on still stands as high as that link's lip.
spec fn reach_their_links(stone: Stone, water: [Drops], lake: Pool, first: Size) -> Bool {
  every i in first..lake.links.size {
    level(stone, water, lake.basins[i + 1]) >= stone.heights[lake.links[i].lip]
  }
}

// How far each level is above its even share. The highest basins keep the odd drops, since one that
// wandered could drown a lip and bare it again forever. It's none if they're too many to add up.
fn spare_drops(levels: [Int], favored: Size?) -> List<Int>? {
  proved require levels.size > 0 and every height in levels { -(1 << 60) < height < 1 << 60 }
  claim never panics
  claim if result is some(spare) { spare.size == levels.size }

  total = try counts.checked_sum(levels)
  (share, odd_drops) = (total.floor_div(levels.size), total.floor_mod(levels.size))
  queue = List.filled_by(levels.size, i => i).sorted_by(i => (favored != i, -levels[i]))
  var spare = List.filled(levels.size, 0)
  for place, i in queue {
    spare[i] = levels[i] - (if place < odd_drops { share + 1 } else { share })
  }

  spare
}

// Moves up to `most` drops across a lip.
fn pour(
  stone: Stone,
  edit water: List<Drops>,
  lip: Size,
  from: Size,
  to: Size,
  most: Int,
  edit rng: Rng,
) {
  proved require lip < stone.lips.size and water.size == stone.floors.size
  proved require stone.lips[lip].touches(from) and stone.lips[lip].across(from) == to
  proved require level(stone, water, to) >= stone.heights[lip]
  claim is_rearranged(old water, water, [from, to])

  // Even in a lake that's parting, no drop crosses a bare lip. That would be a second outlet.
  claim water == old water or pools.is_drowned(stone, old water, lip)

  // Water that's behind a lip stays there, which is what parts a lake as it drains.
  claim level(stone, water, from) >= min(level(stone, old water, from), stone.heights[lip])
  claim water[to].total() >= old water[to].total()

  // The claims above imply this, but the proof of `level_out` needs it as a step.
  claim is_held_back(stone, old water, water)

  // Nothing pours uphill.
  claim water == old water or level(stone, water, to) <= level(stone, old water, from)

  for _ in 0..most {
    if level(stone, water, from) <= max(stone.heights[lip], level(stone, water, to)) { return }
    dye = water[from].draw(edit rng)
    water[to].add(dye)
  }
}

// Neighbors in a lake trade a drop, so their colors mingle even when it's still.
pub fn stir(stone: Stone, edit water: List<Drops>, lake: Pool, edit rng: Rng) {
  proved require lake.lies_in(stone) and water.size == stone.floors.size
  claim is_rearranged(old water, water, lake.basins)
  claim every basin, drops in water { drops.total() == old water[basin].total() }

  // A basin that has parted from all of its neighbors keeps its colors.
  claim every basin, rim in stone.rims {
    water[basin] == old water[basin] or any lip in rim { pools.is_drowned(stone, old water, lip) }
  }

  for i, link in lake.links {
    if not pools.is_drowned(stone, water, link.lip) { continue }
    (child, parent) = (lake.basins[i + 1], lake.basins[link.parent])
    (given, taken) = (water[child].draw(edit rng), water[parent].draw(edit rng))
    water[parent].add(given)
    water[child].add(taken)
  }
}
