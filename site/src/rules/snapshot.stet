// A hill as it's saved. It comes from outside, so it's nothing but numbers until it's been checked.
import json { Json }
import random { Rng }
import ./currents { amount }
import ./drops { Drops, Dye }
import ./hill { Fall }
import ./laws { falling }
import ./stone { Stone }

must only panic explicitly

// It has all that can change. The floors, and which basins each lip links, never do.
pub data Snapshot is Json {
  heights: List<Int>,
  water: List<Drops>,
  stains: List<Drops>,
  falls: List<Fall>,
  released: Drops,
  gone: Drops,
  ticks: Size,
  rng: Rng,
}

// Whether it keeps all the rules of a hill that has this stone's basins and lips.
pub fn Snapshot.fits(self, stone: Stone) -> Bool {
  stone.allows(@heights)
    and @water.size == stone.floors.size
    and @stains.size == stone.lips.size
    and @falls.all(fall => fall.fits(stone.lips, @water.size, @ticks))
    and Dye.all.all(dye => @adds_up(dye))
}

fn Snapshot.adds_up(self, dye: Dye) -> Bool {
  claim result
    == (@released.count(dye) == amount(@water, dye) + falling(@falls, dye) + @gone.count(dye))

  // Counting down can't overflow, however large the counts are.
  var left = Int(@released.count(dye)) - @gone.count(dye) - @falls.count(fall => fall.dye == dye)
  for drops in @water {
    if left < 0 { return false }
    left -= drops.count(dye)
  }

  left == 0
}
