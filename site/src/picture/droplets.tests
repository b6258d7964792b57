import ../world { World }

test "a drop starts in the basin that it leaves, and splashes in the one that it falls into" {
  layout = World(1).terraces
  for id in 0..200 {
    lip = layout.lips[id]
    down = Fall { dye: :gold, source: :lip(id), into: lip.lower, lands_at: 0 }
    expect Droplet(down, layout, fall_ticks).position.y < layout.spout(id).y
    expect Droplet(down, layout, 0).position.y > layout.landing(id).y
    expect Droplet(Fall { ..down, into: lip.upper }, layout, 0).position.y < layout.spout(id).y
  }
}
