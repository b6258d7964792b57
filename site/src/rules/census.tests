import ./stone { Lip, Stone }

// Basins 0 and 1 are a lake of ten drops, 2 holds three and has lost two, and 3 is dry. One more
// drop is in the air.
fn sample() -> Hill {
  var stone = Stone([0, 0, 0, 0])
  stone.add_lip(Lip { upper: 0, lower: 1 }, 4)
  stone.add_lip(Lip { upper: 1, lower: 2 }, 9)
  stone.add_lip(Lip { upper: 2, lower: none }, 3)
  var wet = Hill(stone)
  for _ in 0..7 { wet.release(0, :gold) }
  for _ in 0..3 { wet.release(1, :rose) }
  for _ in 0..5 { wet.release(2, :indigo) }
  for _ in 0..100 { wet.tick() }
  wet.release(3, :turquoise)
  wet
}

test "the ledger has each drop in its place" {
  expect Ledger(sample()) == Ledger { released: 16, in_pools: 13, in_falls: 1, gone: 2 }
}

test "a lake is counted once, and a lone pool isn't a lake" {
  expect Survey(sample()) == Survey { wet_basins: 3, lakes: 1, largest_lake: 2 }
}

test "a sounding covers the whole lake" {
  expect Sounding(sample(), 0)
    == Sounding { basins: [0, 1], water: Drops { gold: 7, rose: 3 }, outlet: 1, room: 8 }
  expect Sounding(sample(), 2).room == 0
}

test "a pool that stands above its outlet has no room, and not less than none" {
  var flooded = sample()
  for _ in 0..30 { flooded.release(2, :gold) }
  for _ in 0..hill.fall_ticks { flooded.tick() }
  expect flooded.level(2) == 28 and Sounding(flooded, 2).room == 0
}
