// How water moves inside a lake. It goes a drop at a time, between neighbors, so that colors spread
// from where they came in.
import random { Rng }
import ./drops { Drops, Dye }
import ./pools { Pool, level }
import ./stone { Stone }

pub spec fn amount(water: [Drops], dye: Dye) -> Int { water.sum(drops => drops.count(dye)) }

// Whether water has only moved among these basins, with no drop of any color made or lost.
pub spec fn is_rearranged(before: [Drops], after: [Drops], basins: [Size]) -> Bool {
  after.size == before.size
    and every dye: Dye { amount(after, dye) == amount(before, dye) }
    and every basin in 0..after.size { basins.has(basin) or after[basin] == before[basin] }
}

// Moves a lake toward one level. Drops that don't divide evenly go to the basin at `favored` in its
// list, and then to the ones after that.
pub fn level_out(stone: Stone, edit water: List<Drops>, lake: Pool, favored: Size, edit rng: Rng) {
  proved require lake.lies_in(stone) and water.size == stone.floors.size
  claim is_rearranged(old water, water, lake.basins)

  var spare = spare_drops(lake.basins.map(basin => level(stone, water, basin)), favored)
  for i, link in reverse lake.links {
    invariant is_rearranged(old water, water, lake.basins)

    (child, parent) = (lake.basins[i + 1], lake.basins[link.parent])

    // By now this counts all the basins beyond the link, whose spare drops have no other way to go.
    flow = spare[i + 1]
    spare[link.parent] += flow
    (from, to) = if flow > 0 { (child, parent) } else { (parent, child) }
    pour(stone, edit water, link.lip, from, to, flow.abs(), edit rng)
  }
}

// How far each level is above its even share.
fn spare_drops(levels: [Int], favored: Size) -> List<Int> {
  (share, left_over) = (levels.sum().floor_div(levels.size), levels.sum().floor_mod(levels.size))
  List.filled_by(levels.size, i => {
    extra = if (i - favored).floor_mod(levels.size) < left_over { 1 } else { 0 }
    levels[i] - share - extra
  })
}

// Moves up to `most` drops across a lip.
fn pour(
  stone: Stone,
  edit water: List<Drops>,
  lip: Size,
  from: Size,
  to: Size,
  most: Int,
  edit rng: Rng,
) {
  proved require lip < stone.lips.size and water.size == stone.floors.size
  proved require stone.lips[lip].touches(from) and stone.lips[lip].across(from) == to
  claim is_rearranged(old water, water, [from, to])

  // Water that's behind a lip stays there, which is what parts a lake as it drains.
  claim level(stone, water, from) >= min(level(stone, old water, from), stone.heights[lip])

  for _ in 0..most {
    invariant is_rearranged(old water, water, [from, to])
    invariant level(stone, water, from) >= min(level(stone, old water, from), stone.heights[lip])

    if level(stone, water, from) <= max(stone.heights[lip], level(stone, water, to)) { return }
    dye = water[from].draw(edit rng)
    water[to].add(dye)
  }
}

// Neighbors in a lake trade a drop, so their colors mingle even when it's still.
pub fn stir(stone: Stone, edit water: List<Drops>, lake: Pool, edit rng: Rng) {
  proved require lake.lies_in(stone) and water.size == stone.floors.size
  claim is_rearranged(old water, water, lake.basins)

  for i, link in lake.links {
    invariant is_rearranged(old water, water, lake.basins)

    if not pools.is_drowned(stone, water, link.lip) { continue }
    (child, parent) = (lake.basins[i + 1], lake.basins[link.parent])
    (given, taken) = (water[child].draw(edit rng), water[parent].draw(edit rng))
    water[parent].add(given)
    water[child].add(taken)
  }
}
