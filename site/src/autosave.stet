// When the hill is saved, and what's done while it can't be.
import router
import ./play
import ./saves

pub var is_visible = Window.is_visible()

// A tool changes the hill only while it's held, so that's saved often, and as it's let go. An
// undo is saved at once, since it leaves nothing to take back. While a tool is held that can come
// and go, and mustn't put off the next save.
task keep_saving {
  restart on @is_visible,
    play.hand.is_at_work(),
    play.pace,
    play.world.grows_crust,
    play.world.seed,
    play.hand.is_at_work() or play.world.can_undo()

  if play.hand.is_at_work() { await sleep(1s) }
  loop {
    // A tab that nobody has seen saves nothing, so it can't replace a damaged save unannounced.
    if @is_visible or saves.status == :failing { saves.save(play.world) }
    await sleep(if play.hand.is_at_work() { 1s } else { 5s })
  }
}

// A tab is also hidden as it's closed or reloaded.
task save_on_hiding {
  loop {
    await Window.wait_for(["visibilitychange"])
    @is_visible = Window.is_visible()
    if not @is_visible { saves.save(play.world) }
  }
}

task guard_the_hill {
  run while saves.status != :saving and play.world.is_edited

  await router.ask_before_leaving("Leave this hill? It isn't being saved.")
}
