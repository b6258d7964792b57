// Whether there's a picture, and the loop that draws it.
//
// There's one while the page has a GPU and the tab is visible. The controls learn of that from
// here: each frame tells them that there's a picture, and `notice_lost_picture` that it has gone.
// The only other gap is while a new hill is made, from `play.start_over` to the next frame.
import browser
import gpu
import ./play
import ./pointers

// A GPU is `missing` only if the page has never had one.
type GpuState = starting | running | missing | lost

pub var is_visible = Window.is_visible()
var gpu_state = GpuState.starting
var screen: HTMLCanvasElement? = none
live can_draw = @gpu_state == :running and @is_visible

pub fn draw_on(canvas: HTMLCanvasElement) { @screen = canvas }

// A browser may take its GPU away, as after a long sleep, and then have none for a while.
task find_gpu {
  loop {
    if await gpu.start() {
      @gpu_state = :running
      await gpu.lost()
      @gpu_state = :lost
    } else if @gpu_state == :starting {
      @gpu_state = :missing
    }

    await sleep(2s)
  }
}

task watch_visibility {
  loop {
    await Window.wait_for(["visibilitychange"])
    @is_visible = Window.is_visible()
  }
}

task notice_lost_picture {
  run while not @can_draw

  play.lose_picture()
}

task animate {
  run while @can_draw and @screen is some(canvas)

  // Tools and Undo wait for the picture, so it's back as soon as the GPU is.
  show_frame(canvas, 0.0)
  var last_frame = await Window.next_frame()
  loop {
    now = await Window.next_frame()

    // A device that sleeps gets no frames, so the gap is limited.
    show_frame(canvas, min((now - last_frame) / 1000.0, 0.25))
    last_frame = now
  }
}

// The size comes first, so that what's carved and marked is what's now under the pointer.
fn show_frame(canvas: HTMLCanvasElement, seconds: F64) {
  pointers.resize(F64(canvas.client_width), F64(canvas.client_height))
  play.pass_time(seconds)
  play.draw(canvas)
}

pub view GpuNotice() {
  if @gpu_state == :missing {
    <p class="alert" role="alert">"This page needs a browser that has WebGPU."</p>
  } else if @gpu_state == :lost {
    <p class="alert" role="alert">"The browser has lost its GPU. The hill will wait for it."</p>
  }
}
