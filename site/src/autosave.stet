// When the hill is saved.
import ./play
import ./saves

pub var is_visible = Window.is_visible()

// A tab that nobody has seen saves nothing, so it can't replace a damaged save without saying so.
task keep_saving {
  run while @is_visible
  restart on play.hand.is_at_work(), play.pace, play.world.grows_crust, play.world.seed

  // A tool changes the hill only while it's held, and the rest is saved when it's let go.
  if not play.hand.is_at_work() { saves.save(play.world) }
  loop {
    await sleep(if play.hand.is_at_work() { 1s } else { 5s })
    saves.save(play.world)
  }
}

// A tab is also hidden as it's closed or reloaded.
task save_on_hiding {
  loop {
    await Window.wait_for(["visibilitychange"])
    @is_visible = Window.is_visible()
    if not @is_visible { saves.save(play.world) }
  }
}
