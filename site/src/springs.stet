// The eight springs: where they begin, where they are in the picture, and which one a tool takes.
import shading { Vec2, vec2 }
import ./rules/drops { Dye }
import ./terraces { Terraces }

must only panic explicitly

pub data Spring { basin: Size, dye: Dye }

// A spring's cone stands on its basin's heart, and its mouth is this far above that.
pub const mouth_height: F32 = 0.42

// The pointer can take a spring from this far away.
const reach: F32 = 0.7

// Where the springs begin, in the picture's units.
const starts: List<(F32, F32, Dye)> = [
  (44, 6, :turquoise),
  (33, 10, :rose),
  (56, 11, :gold),
  (23, 19, :indigo),
  (66, 20, :rose),
  (40, 25, :gold),
  (53, 25, :indigo),
  (17, 26, :turquoise),
]

pub fn first_springs(terraces: Terraces) -> List<Spring> {
  starts.map(((x, y, dye)) => Spring { basin: terraces.nearest_basin(vec2(x, y)), dye })
}

// Whether all the springs are there, and each has a real basin to itself.
pub fn have_own_basins(springs: [Spring], basin_count: Size) -> Bool {
  if springs.size != starts.size { return false }
  for at, spring in springs {
    if spring.basin >= basin_count { return false }
    if springs[..at].any(earlier => earlier.basin == spring.basin) { return false }
  }

  true
}

pub fn Spring.mouth(self, terraces: Terraces) -> Vec2 {
  require @basin < terraces.bowls.size

  terraces.bowls[@basin].heart() - vec2(0, mouth_height)
}

// How far a point is from the middle of its cone.
fn Spring.distance_to(self, point: Vec2, terraces: Terraces) -> F32 {
  require @basin < terraces.bowls.size

  (@mouth(terraces) + vec2(0, 0.1) - point).length()
}

pub fn nearest_in_reach(springs: [Spring], point: Vec2, terraces: Terraces) -> Size? {
  proved require every spring in springs { spring.basin < terraces.bowls.size }
  claim if result is some(found) { found < springs.size }

  // No spring that's within reach is passed over for a farther one, or for none.
  claim every other in springs {
    if other.distance_to(point, terraces) < reach {
      result is some(found)
        and springs[found].distance_to(point, terraces) <= other.distance_to(point, terraces)
    }
  }

  var best: Size? = none, least = reach
  for at, spring in springs {
    invariant least
      == (if best is some(found) { springs[found].distance_to(point, terraces) } else { reach })

    distance = spring.distance_to(point, terraces)
    if distance < least { (best, least) = (at, distance) }
  }

  best
}
