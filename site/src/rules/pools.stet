// Which basins share their water. A lip is drowned once the water on both sides has reached it, and
// a pool is all the basins that drowned lips join. A pool of several basins is a lake.
//
// Pools are worked out from the water whenever they're needed, and hold none of their own. So lakes
// join and part just as the water rises and falls, and there's no record of them to go stale.
import ./counts { add_up }
import ./drops { Drops, Dye }
import ./stone { Stone }

must only panic explicitly

// The height of a basin's surface. `water` has what each basin holds.
pub fn level(stone: Stone, water: [Drops], basin: Size) -> Int {
  proved require basin < stone.floors.size and basin < water.size

  // A dry basin's level is its floor, and a drop of any color raises it by one.
  claim result - stone.floors[basin] == Dye.all.sum(dye => water[basin].count(dye))

  stone.floors[basin] + water[basin].total()
}

pub fn is_drowned(stone: Stone, water: [Drops], lip: Size) -> Bool {
  proved require lip < stone.lips.size and water.size == stone.floors.size
  claim result
    == (stone.lips[lip].lower is not none and every basin in 0..stone.floors.size {
      if stone.lips[lip].touches(basin) { level(stone, water, basin) >= stone.heights[lip] }
    })

  // A dry basin is never part of a lake.
  claim every basin, drops in water {
    if result and stone.lips[lip].touches(basin) { drops.total() > 0 }
  }

  lower = stone.lips[lip].lower else return false
  height = stone.heights[lip]
  level(stone, water, stone.lips[lip].upper) >= height and level(stone, water, lower) >= height
}

// A drowned lip that joins a basin to an earlier one, which is at `parent` in the pool's list.
pub data Link { lip: Size, parent: Size }

// Each basin after the first has a link, so `links[i]` belongs to `basins[i + 1]`.
pub type Pool { pub readonly basins: List<Size>, pub readonly links: List<Link> }
  claim @basins.size == @links.size + 1
  claim every i, link in @links { link.parent <= i }
  claim are_distinct(@basins)

spec fn are_distinct(basins: [Size]) -> Bool {
  every later in 0..basins.size {
    every earlier in 0..later { basins[earlier] != basins[later] }
  }
}

pub fn Pool.is_lake(self) -> Bool { @basins.size > 1 }

// All the drops that its basins have in this water.
pub fn Pool.drops_in(self, water: [Drops]) -> Drops {
  proved require every basin in @basins { basin < water.size }
  claim every dye: Dye {
    result.count(dye) == @basins.sum(basin => water[basin].count(dye))
  }

  // The claim above implies this, but the proof of `top_up` needs it as a step.
  claim result.total() == @basins.sum(basin => water[basin].total())

  var drops = Drops {}
  for dye in Dye.all {
    drops.add(dye, amount: add_up(@basins.map(basin => Int(water[basin].count(dye)))))
  }

  drops
}

// Sets the flag of each of its basins, so that a walk over the hill meets it only once.
pub fn Pool.mark(self, edit flags: List<Bool>) {
  proved require every basin in @basins { basin < flags.size }
  claim flags.size == old flags.size
  claim every basin, flag in flags { flag == (old flags[basin] or @basins.has(basin)) }

  for basin in @basins { flags[basin] = true }
}

// Whether these basins are exactly one body of water: drowned lips join them all, and no drowned
// lip leads anywhere else.
pub spec fn Pool.is_whole(self, stone: Stone, water: [Drops]) -> Bool {
  water.size == stone.floors.size
    and @lies_in(stone)
    and every link in @links { is_drowned(stone, water, link.lip) }
    and every lip in 0..stone.lips.size {
      if is_drowned(stone, water, lip) { not @is_outlet(stone, lip) }
    }
}

pub spec fn Pool.lies_in(self, stone: Stone) -> Bool { are_linked(stone, @basins, @links) }

spec fn are_linked(stone: Stone, basins: [Size], links: [Link]) -> Bool {
  every basin in basins { basin < stone.floors.size } and every i, link in links {
    link.lip < stone.lips.size
      and link.parent <= i
      and stone.lips[link.lip].touches(basins[link.parent])
      and stone.lips[link.lip].across(basins[link.parent]) == basins[i + 1]
  }
}

// An outlet is a lip that has this pool on just one side.
pub spec fn Pool.is_outlet(self, stone: Stone, lip: Int) -> Bool { is_outlet(stone, @basins, lip) }

pub spec fn is_outlet(stone: Stone, basins: [Size], lip: Int) -> Bool {
  basins.has(stone.lips[lip].upper) != (stone.lips[lip].lower is some(lower) and basins.has(lower))
}

// Of outlets that are equally low, only the first in the hill's list of lips counts, so a pool has
// just one and a stream can't fork.
pub spec fn Pool.is_lowest_outlet(self, stone: Stone, lip: Int) -> Bool {
  is_lowest_outlet(stone, @basins, lip)
}

pub spec fn is_lowest_outlet(stone: Stone, basins: [Size], lip: Int) -> Bool {
  0 <= lip < stone.lips.size
    and is_outlet(stone, basins, lip)
    and every other in 0..stone.lips.size {
      if is_outlet(stone, basins, other) { wins_over(stone, lip, other) }
    }
}

pub spec fn wins_over(stone: Stone, lip: Int, other: Int) -> Bool {
  stone.heights[lip] <= stone.heights[other]
    and if stone.heights[lip] == stone.heights[other] { lip <= other }
}

pub fn Pool.around(stone: Stone, water: [Drops], first: Size) -> Pool {
  require first < stone.floors.size and water.size == stone.floors.size
  claim result.basins[0] == first and result.is_whole(stone, water)

  var basins: List<Size> = [first], links = List<Link>(), parent: Size = 0
  while parent < basins.size {
    decreases Size.largest() - parent
    invariant basins.size == links.size + 1 and parent <= basins.size and basins[0] == first
    invariant are_linked(stone, basins, links) and are_distinct(basins)

    // No drowned lip leads from a basin that has been searched to one that hasn't been found.
    invariant every done in 0..parent { encloses(stone, water, basins, stone.rims[basins[done]]) }

    basin = basins[parent]
    for at, lip in stone.rims[basin] {
      invariant are_linked(stone, basins, links) and are_distinct(basins)
      invariant every link in links { is_drowned(stone, water, link.lip) }
      invariant every done in 0..parent { encloses(stone, water, basins, stone.rims[basins[done]]) }
      invariant encloses(stone, water, basins, stone.rims[basin][..at])

      if is_drowned(stone, water, lip)
          and stone.lips[lip].across(basin) is some(other)
          and not basins.has(other) {
        basins.push(other)
        links.push(Link { lip, parent })
      }
    }

    parent += 1
  }

  Pool { basins, links }
}

// Whether each of these lips that's drowned has both of its sides among the basins.
spec fn encloses(stone: Stone, water: [Drops], basins: [Size], lips: [Size]) -> Bool {
  every lip in lips {
    if is_drowned(stone, water, lip) {
      basins.has(stone.lips[lip].upper)
        and stone.lips[lip].lower is some(lower)
        and basins.has(lower)
    }
  }
}

// A way out of a pool, from the basin that's at `member` in its list.
pub data Outlet { lip: Size, member: Size }

pub fn Pool.lowest_outlet(self, stone: Stone) -> Outlet? {
  proved require @lies_in(stone)
  claim match result {
    some(outlet) => @has_outlet(stone, outlet) and @is_lowest_outlet(stone, outlet.lip)
    none => every lip in 0..stone.lips.size { not @is_outlet(stone, lip) }
  }

  var lowest: Outlet? = none
  for member, basin in @basins {
    invariant if lowest is some(best) { @has_outlet(stone, best) }
    invariant every done in 0..member { @none_is_below(stone, stone.rims[@basins[done]], lowest) }

    for lip in stone.rims[basin] {
      if stone.lips[lip].across(basin) is some(other) and @basins.has(other) { continue }
      if lowest is some(best) and not comes_before(stone, lip, best.lip) { continue }
      lowest = Outlet { lip, member }
    }
  }

  lowest
}

pub spec fn Pool.has_outlet(self, stone: Stone, outlet: Outlet) -> Bool {
  outlet.lip < stone.lips.size
    and outlet.member < @basins.size
    and @is_outlet(stone, outlet.lip)
    and stone.lips[outlet.lip].touches(@basins[outlet.member])
}

spec fn Pool.none_is_below(self, stone: Stone, lips: [Size], lowest: Outlet?) -> Bool {
  every lip in lips {
    if @is_outlet(stone, lip) { lowest is some(best) and wins_over(stone, best.lip, lip) }
  }
}

fn comes_before(stone: Stone, a: Size, b: Size) -> Bool {
  proved require a < stone.lips.size and b < stone.lips.size

  (stone.heights[a], a) < (stone.heights[b], b)
}
