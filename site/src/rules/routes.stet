// Where drops that were added to a basin would go, once every pool on the way had filled.
//
// The water creeps out from that basin, always over the lowest lip around all that it has reached.
// Each lip that it spills over is lower than the last. So if it has to rise as high as an earlier
// spillway to get any further, that one is drowned, and the pools on its two sides are one lake.
import ./counts { add_up, too_many }
import ./drops { Drops }
import ./pools
import ./shore { Gap, Shore, leads_out, leads_out_first }
import ./standing { standing_levels }
import ./stone { Stone }

must only panic explicitly

// A hill as its routes see it: the stone, and the level of the water that's there to stay.
pub type Relief { pub readonly stone: Stone, pub readonly levels: List<Int> }
  claim @levels.size == @stone.floors.size

pub fn Relief.new(take stone: Stone, water: [Drops]) -> Relief {
  require water.size == stone.floors.size
  claim identical(result.stone, stone) and result.levels == standing_levels(stone, water)

  Relief { levels: standing_levels(stone, water), stone }
}

// A step out of a basin, over one of its lips.
pub data Crossing { basin: Size, lip: Size }

// One pool of a route, as it is once it has filled. Drops come in at the first of its basins.
pub data Stage { basins: List<Size>, spillway: Size }

// `path` leads from basin to basin all the way to the sea, through lakes as well as over spillways.
// `room` is how many more drops would fill all of the stages.
pub data Route { stages: List<Stage>, path: List<Crossing>, room: Int }

pub fn Route.spillways(self) -> List<Size> { @stages.map(stage => stage.spillway) }

// A spillway, and how many basins had been reached when the water first went over it.
data Spill { lip: Size, reached: Size }

// Returns none if no lips lead from this basin to the sea. The page's hills have no such basin.
pub fn Route.from(relief: Relief, first: Size) -> Route? {
  require first < relief.levels.size
  claim terminates
  claim never panics except [too_many]
  claim if slopes_to_the_sea(relief.stone) { result is not none }
  claim if result is some(route) { runs_to_the_sea(relief.stone, first, route.stages) }
  claim if result is some(route) {
    every stage in route.stages { stage.spills_at_lowest_outlet(relief.stone) }
  }

  claim if result is some(route) { route.room == route.stages.sum(stage => stage.lacks(relief)) }

  stone = relief.stone
  var shore = Shore(stone), taken = List<Gap>(), spills = List<Spill>()
  shore.reach(first, relief.levels)
  loop {
    decreases Size.largest() - shore.basins.size
    invariant identical(shore.stone, stone) and shore.basins.size == taken.size + 1
    invariant shore.basins[0] == first
    invariant every i, gap in taken { gap.member <= i }
    invariant descend(shore, spills)
    invariant every spill in spills { leads_on(shore, spill) }

    proof has_a_way_out(shore)
    gap = try shore.lowest_gap()
    drown(stone, edit spills, gap.height)
    if gap.spills {
      spills.push(Spill { lip: gap.lip, reached: shore.basins.size })
    }

    taken.push(gap)
    beyond = stone.lips[gap.lip].across(shore.basins[gap.member]) else {
      stages = stages_of(shore, spills)
      return Route { room: room_in(relief, stages), stages, path: path_of(shore.basins, taken) }
    }

    shore.reach(beyond, relief.levels)
  }
}

// Takes away the spillways that water would cover if it rose to this height.
fn drown(stone: Stone, edit spills: List<Spill>, height: Int) {
  proved require every spill in spills { spill.lip < stone.lips.size }
  claim spills.size <= old spills.size and spills == (old spills)[..spills.size]
  claim if spills.last() is some(last) { stone.heights[last.lip] > height }

  while spills.last() is some(last) and stone.heights[last.lip] <= height { _ = spills.pop() }
}

fn stages_of(shore: Shore, spills: [Spill]) -> List<Stage> {
  proved require descend(shore, spills)
  claim result.size == spills.size
  claim every i, stage in result {
    stage.spillway == spills[i].lip
      and stage.basins
        == shore.basins[(if i == 0 { 0 } else { spills[i - 1].reached })..spills[i].reached]
  }

  var stages = List<Stage>()
  for i, spill in spills {
    start = if i == 0 { 0 } else { spills[i - 1].reached }
    stages.push(Stage { basins: shore.basins[start..spill.reached], spillway: spill.lip })
  }

  stages
}

// `taken[i]` led to `basins[i + 1]`, and the last one to the sea, so this works back from there.
fn path_of(basins: [Size], taken: [Gap]) -> List<Crossing> {
  proved require taken.size <= basins.size and every i, gap in taken { gap.member <= i }

  var path = List<Crossing>(), member = taken.size
  while member > 0 {
    gap = taken[member - 1]
    path.push(Crossing { basin: basins[gap.member], lip: gap.lip })
    member = gap.member
  }

  path.reversed()
}

fn room_in(relief: Relief, stages: [Stage]) -> Int {
  proved require every stage in stages { stage.lies_in(relief.stone) }
  claim result == stages.sum(stage => stage.lacks(relief))

  add_up(stages.map(stage => stage.room(relief)))
}

fn Stage.room(self, relief: Relief) -> Int {
  proved require @lies_in(relief.stone)
  claim result == @lacks(relief)

  brim = relief.stone.heights[@spillway]
  add_up(@basins.map(basin => brim.checked_sub(relief.levels[basin]) else too_many()))
}

// ## What's claimed of a route

// Whether each basin has a lip that leads to a later basin or to the sea, as on the page's hills.
spec fn slopes_to_the_sea(stone: Stone) -> Bool {
  every basin in 0..stone.floors.size { has_a_way_down(stone, basin) }
}

spec fn has_a_way_down(stone: Stone, basin: Int) -> Bool {
  any lip in stone.lips {
    lip.upper == basin and if lip.lower is some(lower) { lower > basin }
  }
}

// The way down from the last of the basins that have been reached leads out of them all.
proof fn has_a_way_out(shore: Shore) {
  claim if slopes_to_the_sea(shore.stone) and shore.basins.size > 0 {
    any lip in 0..shore.stone.lips.size {
      leads_out(shore.stone, shore.places, shore.basins.size, lip)
    }
  }

  if slopes_to_the_sea(shore.stone) and shore.basins.max() is some(last) {
    prove has_a_way_down(shore.stone, last)
  }
}

// Whether the first pool has this basin, and each spills into the next, which is lower, until the
// last spills into the sea.
spec fn runs_to_the_sea(stone: Stone, first: Size, stages: [Stage]) -> Bool {
  stages.size > 0
    and every stage in stages { stage.lies_in(stone) }
    and stages[0].basins[0] == first
    and stone.lips[stages[stages.size - 1].spillway].lower is none
    and every i in 1..stages.size {
      stone.lips[stages[i - 1].spillway].touches(stages[i].basins[0])
        and stone.heights[stages[i].spillway] < stone.heights[stages[i - 1].spillway]
    }
}

spec fn Stage.lies_in(self, stone: Stone) -> Bool {
  @spillway < stone.lips.size
    and @basins.size > 0
    and every basin in @basins { basin < stone.floors.size }
}

// This is rule 2, and the real water's overflow is held to the same definition.
spec fn Stage.spills_at_lowest_outlet(self, stone: Stone) -> Bool {
  pools.is_lowest_outlet(stone, @basins, @spillway)
}

spec fn Stage.lacks(self, relief: Relief) -> Int {
  if not @lies_in(relief.stone) { return 0 }
  @basins.sum(basin => relief.stone.heights[@spillway] - relief.levels[basin])
}

// Whether each was the lowest way out of all that lies above it, and is lower than the one before.
spec fn descend(shore: Shore, spills: [Spill]) -> Bool {
  every spill in spills {
    spill.lip < shore.stone.lips.size
      and 0 < spill.reached <= shore.basins.size
      and leads_out_first(shore.stone, shore.places, spill.reached, spill.lip)
  }
    and every i in 1..spills.size {
      spills[i - 1].reached < spills[i].reached
        and shore.stone.heights[spills[i].lip] < shore.stone.heights[spills[i - 1].lip]
    }
}

// Whether the next basin to be reached is the one that it spills into.
spec fn leads_on(shore: Shore, spill: Spill) -> Bool {
  spill.reached < shore.basins.size
    and shore.stone.lips[spill.lip].touches(shore.basins[spill.reached])
}
