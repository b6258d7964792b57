import ./helpers/hills { Seed }
import ./land { extent }

test "the first hills are well laid out" { expect_good_layout(each(1, 2, 3)) }

test "any new hill is well laid out" (seed: Seed) {
  set_time_limit(12m)
  expect_good_layout(seed)
}

// A save has only the seed of its layout. If this fails, the hills that people have saved are lost.
test "a seed lays out the hill that it always has" {
  (seed, known) = each(
    (1, (639049, 660199748, 32044)),
    (2, (641406, 689658330, 32403)),
    (999_999, (646902, 687842216, 31864)),
  )
  var rng = random.new(seed)
  (terraces, stone) = lay_out(edit rng)
  links = stone.lips.sum(lip => Int(lip.upper) * (lip.lower else 1))
  widths = terraces.spans.sum(span => ((span.right - span.left) * 20).round().to_int_clamped())
  expect (stone.floors.sum(), links, widths) == known
}

fn expect_good_layout(seed: Int) {
  var rng = random.new(seed)
  (terraces, stone) = lay_out(edit rng)
  expect_visible_basins(terraces, stone)
  expect_ways_down(terraces, stone)
  expect_lips_between_their_basins(terraces, stone)
  expect_walls_to_lead_down(terraces, stone)
}

// There are a thousand basins, and each can be seen in the picture.
fn expect_visible_basins(terraces: Terraces, stone: Stone) {
  expect terraces.bowls.size == 1000 and stone.floors.size == 1000
  for basin, bowl in terraces.bowls {
    expect terraces.basin_at(bowl.heart()) == basin
    expect 1 < bowl.center.x < extent.x - 1 and 1 < bowl.center.y < extent.y - 1
  }
}

// From every basin, lips lead down and off the foot of the hill.
fn expect_ways_down(terraces: Terraces, stone: Stone) {
  for basin, rim in stone.rims { expect rim.any(id => stone.lips[id].upper == basin) }
  for id, lip in stone.lips {
    if lip.lower is some(lower) {
      expect lower > lip.upper
    } else {
      expect terraces.spout(id).y > 26
    }
  }
}

// Below each lip, the picture has the basin that it leads to.
fn expect_lips_between_their_basins(terraces: Terraces, stone: Stone) {
  for id, lip in stone.lips {
    spout = terraces.spout(id)
    expect terraces.basin_at(spout - vec2(0, 0.01)) == lip.upper
    expect terraces.basin_at(vec2(spout.x, terraces.bowls[lip.upper].foot(spout.x) + 0.01))
      == lip.lower
  }
}

// A basin that's drawn below a tall wall is lower than the one above it.
fn expect_walls_to_lead_down(terraces: Terraces, stone: Stone) {
  for id, lip in stone.lips {
    if lip.lower is some(lower) and terraces.landing(id).y > terraces.spout(id).y + 0.31 {
      expect stone.floors[lower] < stone.floors[lip.upper]
    }
  }
}
