// When the hill is saved, and what's done while it can't be.
import router
import ./display
import ./play
import ./saves

live is_tool_held = play.hand.is_at_work()

// This turns true at each undo, which uses up the one step. A held tool keeps it false, or a spring
// that's carried in and out of its own basin would put off the next save again and again.
live is_undo_spent = not @is_tool_held and not play.world.can_undo()

// A restart saves at once: as the tab is shown, a tool is let go, the pace or the switch changes, a
// new hill begins or a press is undone. A tool that's held is saved each second.
task keep_saving {
  restart on display.is_visible,
    @is_tool_held,
    play.pace,
    play.world.grows_crust,
    play.world.seed,
    @is_undo_spent

  if @is_tool_held { await sleep(1s) }
  loop {
    // A tab that nobody has seen saves nothing, so it can't replace a damaged save unannounced.
    if display.is_visible or saves.status == :failing { saves.save(play.world) }
    await sleep(if @is_tool_held { 1s } else { 5s })
  }
}

// A tab is also hidden as it's closed or reloaded, so this can't wait for a restart.
task save_on_hiding {
  loop {
    await Window.wait_for(["visibilitychange"])
    if not Window.is_visible() { saves.save(play.world) }
  }
}

task guard_the_hill {
  run while saves.status != :saving and play.world.is_edited

  await router.ask_before_leaving("Leave this hill? It isn't being saved.")
}
