// The page's markup, and the claims that bind all of its handlers and tasks.
import browser
import extra/zoomable/buttons
import widgets/dialog
import widgets/tooltips
import ./autosave  // Nothing calls it, but its tasks start with the page.
import ./camera
import ./commands
import ./controls { Controls }
import ./crosshair { Crosshair }
import ./display { GpuNotice }
import ./hand { Hand }
import ./help { Help }
import ./panels
import ./play
import ./pointers
import ./readouts { PoolCard, Totals }
import ./rules/hill { Hill }
import ./saves
import ./toolbar { Toolbar }
import ./world { World }

// No handler throws the hill away without asking. Even the first hill is made unasked only when
// there's no save that can be opened, and no hill is brought back from anywhere but the save.
claim before play.start_over(_) { dialog.confirm returned true }

claim before World.new(seed) {
  dialog.confirm returned true or (seed == 1 and saves.load returned none)
}

claim never uses World.restore except [saves.load]

// Every press is made by way of the test for panels.
claim never uses Hand.press except [Controls.press]

claim before Controls.press(_, event, _, is_on_panel) {
  any panels.block_press(x, y, time_stamp) returned covers {
    identical((x, y, time_stamp), (event.x, event.y, event.time_stamp)) and covers == is_on_panel
  }
}

// Rims and springs are changed only by way of the controls, whose claims say when.
claim never uses World.carve except [Controls.move, Controls.pass_time, Controls.lift]
claim never uses World.move_spring except [Controls.move]
claim never uses World.undo except [Controls.undo]
claim never uses World.change_dye except [Controls.lift]

// Nothing splits a press in two, and nothing but Undo brings water back from the sea.
claim never uses World.begin_press except [Controls.press]
claim never uses Hill.refill except [Controls.undo]

// Only the function that gives way to a newer tab stores a hill.
claim never uses Storage.set except [saves.write, saves.store_turn]

view Page() {
  live scale = play.camera.zoom.scale

  <main class="dark" on.mount={panels.watch_clicks()} on.keydown={commands.press_key(event)}>
    <canvas
      role="img"
      aria-label="A hillside of stone basins, down which colored water spills."
      class.carves={play.hand.lip is not none}
      class.holds={play.hand.grip is :carrying(_) | :panning}
      tabindex="0"
      autofocus
      on.mount={display.draw_on(element)}
      on.keydown={if not pointers.press_key(event) { commands.steer(event) }}
      on.keyup={pointers.lift_key(event)}
      on.blur={pointers.lose_focus()}
      on.pointerdown={pointers.press(event)}
      on.pointermove={pointers.move(event)}
      on.pointerup={pointers.lift(event)}
      on.pointercancel={pointers.cancel(event)}
      on.pointerleave={pointers.leave(event)}
      on.contextmenu={event.prevent_default()}
      on.wheel.prevent={play.turn_wheel(event)}
    ></canvas>
    <Totals/>
    if play.sounding is not none or play.hand.lip is not none {
      <PoolCard pool={play.sounding} outlook={play.outlook}/>
    }
    <Toolbar/>
    <div class="zoom wide-only">
      <buttons.Buttons
        can_zoom_in={@scale < camera.closest}
        can_zoom_out={@scale > 1.0}
        on.zoom={play.zoom_by(value)}
      />
    </div>
    <Crosshair/>
    <GpuNotice/>
    if commands.shows_help { <Help/> }
    <dialog.ConfirmDialog/>
    <tooltips.Tooltips/>
  </main>
}
