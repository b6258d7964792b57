// Plays on a hill of full size, with tools, springs and growing spillways all at work together.
import json
import random { Rng }
import ./hand { Hand, Tool }
import ./helpers/hills { Place, Seed, moved_lips, somewhere }
import ./picture/droplets { Droplet }
import ./picture/looks { Looks }
import ./rules/census { Ledger, Sounding, Survey }
import ./rules/hill { Hill }
import ./rules/model
import ./rules/routes { follow_a_drop, route_on }
import ./save_format { SavedWorld }
import ./world { World }

const places: List<Place> = [:spring, :running_spillway, :any_rim, :in_or_around_picture]

type Session { world: World, hand: Hand, looks: Looks, rng: Rng }

fn Session.new(seed: Seed) -> Session {
  scene = World(seed)
  Session { looks: Looks(scene), world: scene, hand: Hand(), rng: random.new(seed) }
}

// A tap, a hold or a drag, which a key, a second finger or the window's edge may cut short.
fn Session.make_gesture(edit self) {
  @hand.choose(Tool.all[@rng.below(3)], @world)
  start = somewhere(@world, places, edit @rng)
  @hand.press(start, @world)
  steps = @rng.below(4)
  for _ in 0..steps {
    point = somewhere(@world, places, edit @rng)
    match @rng.below(12) {
      0 => @hand.choose(Tool.all[@rng.below(3)], @world)
      1 => @hand.start_panning()
      2 => @hand.leave()
      3..=6 => {}
      else => @hand.move(point, edit @world)
    }

    @pass_a_quarter_second()
  }

  @hand.lift(steps == 0, edit @world)
  @pass_a_quarter_second()
}

fn Session.pass_a_quarter_second(edit self) {
  before = Ledger(@world.hill)
  for _ in 0..5 { @world.tick() }
  @hand.pass_time(0.25, edit @world)
  after = Ledger(@world.hill)
  expect after.in_pools + after.in_falls + after.gone == before.released + 8
  expect Set.of(@world.springs.map(spring => spring.basin)).size == 8

  // No proof covers the picture's side of a frame.
  @looks.follow(@world, 0.25)
  @looks.aim_at(@hand.lip)
  expect @looks.spillways.find_where(spillway => spillway.aim > 0) == @hand.lip
  for fall in @world.hill.falls {
    bead = Droplet(fall, @world.terraces, F32(fall.lands_at - @world.hill.ticks)).position
    expect 0 < bead.x < 88 and 0 < bead.y < 52
  }
}

fn expect_true_figures(hill: Hill) {
  var members = Map<Int, List<Size>>()
  for basin, name in model.pool_names(hill) {
    if hill.water[basin].total() > 0 { members.get_or_insert(name, []).push(basin) }
  }

  lakes = members.values().map(basins => Int(basins.size)).filter(size => size > 1)
  expect Survey(hill) == Survey {
    wet_basins: hill.water.count(drops => drops.total() > 0),
    lakes: lakes.size,
    largest_lake: lakes.max() else 0,
  }

  for _, basins in members {
    expect Sounding(hill, basins[basins.size - 1]).basins.sorted() == basins
  }
}

test "after any play, a whole hill's figures are true, and a flood drains to the model's levels" (
  seed: Seed,
) {
  set_time_limit(12m)
  var session = Session(seed)
  first = copy session.world
  for _ in 0..80 { session.make_gesture() }
  expect session.world.springs != first.springs

  // Strokes have cut and built some lips, and the crust has added to others.
  var played = copy session.world.hill
  changes = moved_lips(first, session.world).map(((_, was, now)) => now - was)
  expect changes.has(-12) and changes.has(12) and changes.has(2)
  expect_true_figures(played)

  full = model.full_levels(played.stone)
  for basin, level in full {
    for _ in played.level(basin)..level + 2 { played.release(basin, :indigo) }
  }

  model.come_to_rest(edit played)
  expect model.levels(played) == full
  expect_true_figures(played)
}

// With every rim at 96, most of a basin's lips are tied.
test "on a whole hill that has been played on or built to the top, a route is true" {
  set_time_limit(12m)
  var session = Session(each(1, 2))
  for _ in 0..40 { session.make_gesture() }
  var still = copy session.world.hill
  if each(false, true) {
    for lip in 0..still.stone.lips.size { still.carve(lip, 96) }
  }

  model.come_to_rest(edit still)
  (route, gone) = (route_on(still, 20), still.gone.total())
  expect route.stages.size > 20 and route.room > 0
  for _ in 0..route.room {
    still.release(20, :gold)
    still.tick()
  }

  model.come_to_rest(edit still)
  expect still.gone.total() == gone and route_on(still, 20).room == 0
  expect follow_a_drop(edit still, 20) == route.spillways()
}

test "after any play, a hill that's saved and brought back goes on just as it would have" (
  seed: Seed,
  grows_crust: Bool,
) {
  set_time_limit(12m)
  var session = Session(seed)
  session.world.grows_crust = grows_crust
  for _ in 0..10 { session.make_gesture() }
  var kept = copy session.world
  var back = World.restore(json.decode_saved<SavedWorld>(json.encode(kept.to_saved())))
    else panic("the save was refused")
  expect back.terraces == kept.terraces and back.first_rises == kept.first_rises
  expect back.grows_crust == grows_crust and back.is_edited == kept.is_edited
  for _ in 0..100 {
    expect back.hill.stone == kept.hill.stone and back.springs == kept.springs
    expect back.hill.water == kept.hill.water and back.hill.stains == kept.hill.stains
    expect back.hill.falls == kept.hill.falls and Ledger(back.hill) == Ledger(kept.hill)
    back.tick()
    kept.tick()
  }
}
