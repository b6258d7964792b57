// How a pool that has sunk gets its water back. No drop may be made, or taken from another pool, so
// it gets only what the sea can give.
import random { Rng }
import ./currents { amount }
import ./drops { Drops, Dye }
import ./laws { is_topped_up }
import ./pools { Pool }

must only panic explicitly

// Brings a pool back up to what its basins held `earlier`, in the colors that it has lost.
pub fn top_up(
  edit water: List<Drops>,
  edit sea: Drops,
  pool: Pool,
  earlier: [Drops],
  edit rng: Rng,
) {
  proved require earlier.size == water.size and every basin in pool.basins { basin < water.size }
  claim is_topped_up(old water, water, pool.basins, earlier)
  claim every dye: Dye {
    amount(water, dye) + sea.count(dye) == amount(old water, dye) + old sea.count(dye)
  }

  // It gets no more of a color than it has lost. In all it gets as many drops as it has sunk by, or
  // else every one that the sea can give.
  spec full = pool.drops_in(earlier)
  spec sunk = pool.drops_in(old water)
  claim every dye: Dye { old sea.count(dye) - sea.count(dye) <= lost(full, sunk, dye) }
  claim old sea.total() - sea.total() <= max(full.total() - sunk.total(), 0)
  claim old sea.total() - sea.total() >= full.total() - sunk.total() or every dye: Dye {
    sea.count(dye) == 0 or old sea.count(dye) - sea.count(dye) == lost(full, sunk, dye)
  }

  (had, has) = (pool.drops_in(earlier), pool.drops_in(water))
  var owed = Drops {}, lacking = had.total() - has.total()
  for dye in Dye.all {
    owed.add(dye, amount: (Int(had.count(dye)) - has.count(dye)).clamp(0, sea.count(dye)))
  }

  spec at_first = owed
  for at, basin in pool.basins {
    invariant every dye: Dye {
      amount(water, dye) + sea.count(dye) == amount(old water, dye) + old sea.count(dye)
        and old sea.count(dye) - sea.count(dye) == at_first.count(dye) - owed.count(dye)
    }

    invariant lacking == had.total() - has.total() - (old sea.total() - sea.total())
    invariant every later in at..pool.basins.size {
      water[pool.basins[later]] == old water[pool.basins[later]]
    }

    invariant if lacking > 0 and owed.total() > 0 {
      old sea.total() - sea.total()
        >= held(pool.basins[..at], earlier) - held(pool.basins[..at], old water)
    }

    spec (before, spent) = (water, sea)
    while lacking > 0 and owed.total() > 0 and water[basin].total() < earlier[basin].total() {
      invariant every dye: Dye {
        amount(water, dye) + sea.count(dye) == amount(old water, dye) + old sea.count(dye)
          and old sea.count(dye) - sea.count(dye) == at_first.count(dye) - owed.count(dye)
      }

      invariant water[basin].total() + sea.total() == before[basin].total() + spent.total()

      dye = owed.draw(edit rng)
      sea.add(dye, amount: -1)
      water[basin].add(dye)
      lacking -= 1
    }
  }
}

spec fn held(basins: [Size], water: [Drops]) -> Int { basins.sum(basin => water[basin].total()) }

spec fn lost(full: Drops, sunk: Drops, dye: Dye) -> Int {
  max(full.count(dye) - sunk.count(dye), 0)
}
