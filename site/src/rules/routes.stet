// Where drops that were added to a basin would go, once every pool on the way had filled.
//
// The water creeps out from that basin, always over the lowest lip around all that it has reached.
// Each lip that it spills over is lower than the last. So if it has to rise as high as an earlier
// spillway to get any further, that one is drowned, and the pools on its two sides are one lake.
import ./counts { too_many }
import ./drops { Drops }
import ./standing { standing_levels }
import ./stone { Stone }

must only panic explicitly

// A hill as its routes see it: the stone, and the level of the water that's there to stay.
pub type Relief { pub readonly stone: Stone, pub readonly levels: List<Int> }
  claim @levels.size == @stone.floors.size

pub fn Relief.new(take stone: Stone, water: [Drops]) -> Relief {
  require water.size == stone.floors.size

  Relief { levels: standing_levels(stone, water), stone }
}

// A step out of a basin, over one of its lips.
pub data Crossing { basin: Size, lip: Size }

// One pool of a route, as it is once it has filled. Drops come in at the first of its basins.
pub data Stage { basins: List<Size>, spillway: Size }

// `path` leads from basin to basin all the way to the sea, through lakes as well as over spillways.
// `room` is how many more drops would fill all of the stages.
pub data Route { stages: List<Stage>, path: List<Crossing>, room: Int }

pub fn Route.spillways(self) -> List<Size> { @stages.map(stage => stage.spillway) }

// A lip around the basins that have been reached. `spills` is false if the water beyond it already
// stands as high, and `member` is the place of its near basin among those reached.
data Gap { height: Int, spills: Bool, lip: Size, member: Size }

// A pool takes in each neighbor that has reached the lip between them, before it spills anywhere.
fn is_sooner(a: Gap, b: Gap) -> Bool {
  if a.height != b.height { return a.height < b.height }
  if a.spills != b.spills { b.spills } else { a.lip < b.lip }
}

// A spillway, and how many basins had been reached when the water first went over it.
data Spill { lip: Size, reached: Size }

// Returns none if no lips lead from this basin to the sea. The page's hills have no such basin.
pub fn Route.from(relief: Relief, first: Size) -> Route? {
  require first < relief.levels.size

  stone = relief.stone
  var basins: List<Size> = [first], is_reached = List.filled(relief.levels.size, false)
  var gaps = Heap<Gap>(), taken = List<Gap>(), spills = List<Spill>()
  loop {
    member = basins.size - 1
    is_reached[basins[member]] = true
    for lip in stone.rims[basins[member]] {
      (height, beyond) = (stone.heights[lip], stone.lips[lip].across(basins[member]))
      if beyond is some(other) and is_reached[other] { continue }
      is_met = beyond is some(other) and relief.levels[other] >= height
      gaps.push(Gap { height, spills: not is_met, lip, member }, is_sooner)
    }

    var gap = try gaps.pop(is_sooner)
    while stone.lips[gap.lip].across(basins[gap.member]) is some(other) and is_reached[other] {
      gap = try gaps.pop(is_sooner)
    }

    while spills.last() is some(last) and stone.heights[last.lip] <= gap.height { _ = spills.pop() }
    if gap.spills { spills.push(Spill { lip: gap.lip, reached: basins.size }) }
    taken.push(gap)
    basins.push(stone.lips[gap.lip].across(basins[gap.member]) else break)
  }

  stages = stages_of(basins, spills)
  Route { room: room_in(relief, stages), stages, path: path_of(basins, taken) }
}

fn stages_of(basins: [Size], spills: [Spill]) -> List<Stage> {
  List.filled_by(spills.size, i => {
    start = if i == 0 { 0 } else { spills[i - 1].reached }
    Stage { basins: basins[start..spills[i].reached], spillway: spills[i].lip }
  })
}

// `taken[i]` led to `basins[i + 1]`, and the last one to the sea, so this works back from there.
fn path_of(basins: [Size], taken: [Gap]) -> List<Crossing> {
  var path = List<Crossing>(), member = taken.size
  while member > 0 {
    gap = taken[member - 1]
    path.push(Crossing { basin: basins[gap.member], lip: gap.lip })
    member = gap.member
  }

  path.reversed()
}

fn room_in(relief: Relief, stages: [Stage]) -> Int {
  var room = 0
  for stage in stages {
    for basin in stage.basins {
      lacking = relief.stone.heights[stage.spillway] - relief.levels[basin]
      room = room.checked_add(lacking) else too_many()
    }
  }

  room
}
