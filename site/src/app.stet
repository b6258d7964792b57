// The page, which moves and draws the world on each frame.
import browser
import gpu
import graphics
import shading { Camera2d, vec2 }
import ./land { extent }
import ./picture/scene
import ./world { World, ticks_per_second }

var world = World(1)
var screen: HTMLCanvasElement? = none
var has_gpu: Bool? = none

// A browser may take its GPU away, as after a long sleep, and then have none for a while.
task find_gpu {
  loop {
    @has_gpu = await gpu.start()
    if @has_gpu == true {
      await gpu.lost()
      @has_gpu = none
    }

    await sleep(2s)
  }
}

task animate {
  run while @has_gpu == true and @screen is some(canvas)

  var last_frame = await Window.next_frame(), unspent = 0.0
  loop {
    now = await Window.next_frame()

    // A hidden tab gets no frames, so the gap is limited.
    unspent += min((now - last_frame) / 1000.0, 0.25) * F64(ticks_per_second)
    last_frame = now
    while unspent >= 1.0 {
      @world.tick()
      unspent -= 1.0
    }

    graphics.resize_to_display(canvas)
    size = vec2(extent.x, extent.x * F32(canvas.height) / F32(max(canvas.width, 1)))
    scene.draw(@world, canvas, Camera2d { top_left: (extent - size) / 2, size }, F32(now / 1000.0))
  }
}

view Page() {
  <main class="dark">
    <canvas
      role="img"
      aria-label="A hillside of stone basins"
      on.mount={@screen = element}
    ></canvas>
    if @has_gpu == false {
      <p class="alert" role="alert">"This page needs a browser that has WebGPU."</p>
    }
  </main>
}
