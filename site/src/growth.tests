import ./land { extent }

fn hillside(seed: Int) -> (Terraces, Stone) {
  var rng = random.new(seed)
  lay_out(edit rng)
}

test "there are a thousand basins, and each can be seen in the picture" {
  (terraces, stone) = hillside(each(1..4))
  expect terraces.bowls.size == 1000 and stone.floors.size == 1000
  for basin, bowl in terraces.bowls {
    expect terraces.basin_at(bowl.heart()) == basin
    expect 1 < bowl.center.x < extent.x - 1 and 1 < bowl.center.y < extent.y - 1
  }
}

test "from every basin, lips lead down and off the foot of the hill" {
  (terraces, stone) = hillside(each(1..4))
  for basin, rim in stone.rims { expect rim.any(id => stone.lips[id].upper == basin) }
  for id, lip in stone.lips {
    if lip.lower is some(lower) {
      expect lower > lip.upper
    } else {
      expect terraces.spout(id).y > 26
    }
  }
}

test "below each lip, the picture has the basin that it leads to" {
  (terraces, _) = hillside(each(1..4))
  for id, lip in terraces.lips {
    spout = terraces.spout(id)
    expect terraces.basin_at(spout - vec2(0, 0.01)) == lip.upper
    expect terraces.basin_at(vec2(spout.x, terraces.bowls[lip.upper].foot(spout.x) + 0.01))
      == lip.lower
  }
}
