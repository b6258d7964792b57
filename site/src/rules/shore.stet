// The basins that a route has reached so far, and the lips around them.
import ./pools
import ./stone { Stone }

must only panic explicitly

// A lip beside a basin that has been reached. `member` is that basin's place among them, and
// `spills` is false if the water beyond the lip already stands as high.
pub data Gap { height: Int, spills: Bool, lip: Size, member: Size }

// A pool takes in each neighbor that has reached the lip between them, before it spills anywhere.
fn is_sooner(a: Gap, b: Gap) -> Bool {
  if a.height != b.height { return a.height < b.height }
  if a.spills != b.spills { b.spills } else { a.lip < b.lip }
}

// The place of a basin that hasn't been reached.
const nowhere = 1 << 57

// `basins` is in the order that they were reached, and `places` says where each basin is in that.
pub type Shore {
  pub readonly stone: read Stone,
  pub readonly basins: List<Size> = [],
  pub readonly places: List<Int>,
  gaps: Heap<Gap> = Heap(),
}
  claim @places.size == @stone.floors.size
  claim every place, basin in @basins { basin < @places.size and @places[basin] == place }
  claim every basin, place in @places {
    place == nowhere or (0 <= place < @basins.size and @basins[place] == basin)
  }
  claim is_heap(@gaps.items(), is_sooner)
  claim every gap in @gaps.items() { gap.is_beside(@stone, @basins) }
  // No way out is overlooked.
  claim every lip in 0..@stone.lips.size {
    if leads_out(@stone, @places, @basins.size, lip) { has_gap(@gaps.items(), lip) }
  }

pub spec fn Gap.is_beside(self, stone: Stone, basins: [Size]) -> Bool {
  @lip < stone.lips.size
    and @member < basins.size
    and @height == stone.heights[@lip]
    and stone.lips[@lip].touches(basins[@member])
    and (@spills or stone.lips[@lip].lower is not none)
}

spec fn has_gap(gaps: [Gap], lip: Int) -> Bool {
  any gap in gaps { gap.lip == lip }
}

// Whether a lip has the first `count` basins on just one side.
pub spec fn leads_out(stone: Stone, places: [Int], count: Int, lip: Int) -> Bool {
  (places[stone.lips[lip].upper] < count)
    != (stone.lips[lip].lower is some(lower) and places[lower] < count)
}

// Whether it's the lowest lip that does, and the first of those that are equally low.
pub spec fn leads_out_first(stone: Stone, places: [Int], count: Int, lip: Int) -> Bool {
  leads_out(stone, places, count, lip) and every other in 0..stone.lips.size {
    if leads_out(stone, places, count, other) { pools.wins_over(stone, lip, other) }
  }
}

pub fn Shore.new(stone: Stone) -> Shore {
  claim identical(result.stone, stone) and result.basins.is_empty()

  Shore { stone, places: List.filled(stone.floors.size, nowhere) }
}

// `levels` has the water in each basin.
pub fn Shore.reach(edit self, basin: Size, levels: [Int]) {
  proved require basin < @places.size and @places[basin] >= @basins.size
  proved require levels.size == @places.size
  claim identical(@stone, old @stone) and @basins == old @basins + [basin]

  member = @basins.size
  @places[basin] = member
  @basins.push(basin)
  for at, lip in @stone.rims[basin] {
    invariant is_heap(@gaps.items(), is_sooner)
    invariant every gap in @gaps.items() { gap.is_beside(@stone, @basins) }
    invariant every id in 0..@stone.lips.size {
      if has_gap(old @gaps.items(), id) { has_gap(@gaps.items(), id) }
    }

    invariant every id in @stone.rims[basin][..at] {
      if leads_out(@stone, @places, @basins.size, id) { has_gap(@gaps.items(), id) }
    }

    (height, beyond) = (@stone.heights[lip], @stone.lips[lip].across(basin))
    if beyond is some(other) and @places[other] != nowhere { continue }
    is_met = beyond is some(other) and levels[other] >= height
    @gaps.push(Gap { height, spills: not is_met, lip, member }, is_sooner)
  }
}

// The lip that the water would cross next, or none if it's shut in.
pub fn Shore.lowest_gap(edit self) -> Gap? {
  claim identical(@stone, old @stone) and @basins == old @basins and @places == old @places
  claim if result is some(gap) {
    gap.is_beside(@stone, @basins) and leads_out(@stone, @places, @basins.size, gap.lip)
  }

  claim every lip in 0..@stone.lips.size {
    if leads_out(@stone, @places, @basins.size, lip) {
      result is some(gap)
        and gap.height <= @stone.heights[lip]
        and if gap.spills { pools.wins_over(@stone, gap.lip, lip) }
    }
  }

  loop {
    decreases @gaps.size

    gap = try @gaps.peek()
    proof heap_root_is_minimum(@gaps.items(), is_sooner)
    beyond = @stone.lips[gap.lip].across(@basins[gap.member])
    if not (beyond is some(other) and @places[other] != nowhere) { return copy gap }
    @gaps.pop(is_sooner)
  }
}
