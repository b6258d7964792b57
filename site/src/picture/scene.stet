// Draws the world, from the back to the front.
import browser
import gpu
import graphics { Frame }
import shading { Camera2d, black }
import ../world { World, ticks_per_second }
import ./backdrop
import ./basins { Basin }
import ./tints

fn look_of(world: World, basin: Size) -> Basin {
  water = world.hill.water[basin]
  Basin {
    bowl: world.terraces.bowls[basin],
    depth: F32(water.total()),
    tint: tints.of_drops(water),
  }
}

// `part_tick` is how far the world has gone toward its next tick.
pub fn draw(world: World, canvas: HTMLCanvasElement, camera: Camera2d, part_tick: F32) {
  // An F32 can't count a day's ticks finely enough, so the ripples start over each hour.
  time = (F32(world.hill.ticks % (3600 * ticks_per_second)) + part_tick) / ticks_per_second
  frame = Frame.new(canvas)
  pixel_size = camera.size.y / F32(frame.height)
  (land, shore) = (world.terraces.land, world.terraces.shore)
  shapes =
    gpu.Buffer.of(List.filled_by(world.hill.water.size, basin => look_of(world, basin)).reversed())
  frame.render_to_screen(black, (edit pass) => {
    pass.camera = camera
    pass.fill(pixel => backdrop.color_at(land, shore, pixel.position_2d(), pixel_size, time))
    pass.draw_quads(
      shapes,
      :premultiplied,
      basin => basin.quad(),
      (pixel, basin) => basin.color_at(pixel.position_2d(), pixel_size, time),
    )
  })
}
