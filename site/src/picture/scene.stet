// Draws the world, from the back to the front.
import browser
import gpu
import graphics { Frame, RenderPass }
import shading { Camera2d, Quad, Vec2, abs, black, clamp, saturate, smoothstep, white }
import ../world { World, ticks_per_second }
import ./backdrop
import ./basins { Basin }
import ./droplets { Droplet }
import ./looks { Looks }
import ./plumes { Plume }
import ./tints
import ./vents { Vent }

const glow_reach: F32 = 2.2

// `part_tick` is how far the world has gone toward its next tick.
pub fn draw(
  world: World,
  looks: Looks,
  canvas: HTMLCanvasElement,
  camera: Camera2d,
  part_tick: F32,
) {
  // An F32 can't count a day's ticks finely enough, so the ripples start over each hour.
  time = (F32(world.hill.ticks % (3600 * ticks_per_second)) + part_tick) / ticks_per_second
  frame = Frame.new(canvas)
  pixel_size = camera.size.y / F32(frame.height)
  strand = strand_for(camera.size.y / F32(max(canvas.client_height, 1)))
  (land, shore) = (world.terraces.land, world.terraces.shore)
  frame.render_to_screen(black, (edit pass) => {
    pass.camera = camera
    pass.fill(pixel => backdrop.color_at(land, shore, pixel.position_2d(), pixel_size, time))
    draw_plumes(edit pass, world, looks, time)
    draw_terraces(edit pass, looks, pixel_size, strand, time)
    draw_glow(edit pass, looks)
    draw_falls(edit pass, world, pixel_size, part_tick)
    draw_routes(edit pass, looks, pixel_size, strand)
    if looks.aimed is some(lip) { draw_mark(edit pass, world, looks, lip, pixel_size) }
    draw_springs(edit pass, world, pixel_size, time)
    if looks.ringed is some(lip) { draw_ring(edit pass, world.terraces.spout(lip), pixel_size) }
  })
}

// A route's line is a few CSS pixels wide from any distance, and somewhat wider from close by.
pub fn strand_for(css_pixel: F32) -> F32 { clamp(0.12, 2.4 * css_pixel, 5 * css_pixel) }

fn draw_terraces(edit pass: RenderPass, looks: Looks, pixel_size: F32, strand: F32, time: F32) {
  spillways = gpu.Buffer.of(looks.spillways)
  pass.draw_quads(
    gpu.Buffer.of(looks.basins.reversed()),
    :premultiplied,
    basin => basin.quad(),
    (pixel, basin) => basin.color_at(
      spillways.items(),
      pixel.position_2d(),
      pixel_size,
      strand,
      time,
    ),
  )
}

// Each pool casts a little of its color on the stone around it.
fn draw_glow(edit pass: RenderPass, looks: Looks) {
  pass.draw_quads(
    gpu.Buffer.of(looks.basins.filter(basin => basin.depth > 1)),
    :add,
    basin => Quad.square(basin.bowl.heart(), glow_reach),
    (pixel, basin) => {
      nearness = smoothstep(glow_reach, 0, (pixel.position_2d() - basin.bowl.heart()).length())
      basin.tint.with_alpha(0.055 * nearness * min(basin.depth / 16, 1))
    },
  )
}

fn draw_plumes(edit pass: RenderPass, world: World, looks: Looks, time: F32) {
  var shown = List<Plume>()
  for id, spillway in looks.spillways {
    if spillway.flow > 0.01 and world.terraces.lips[id].lower is none {
      color = looks.basins[world.terraces.lips[id].upper].tint
      shown.push(Plume {
        position: world.terraces.landing(id),
        color,
        strength: min(spillway.flow * 3, 1),
      })
    }
  }

  pass.draw_quads(
    gpu.Buffer.of(shown),
    :alpha,
    plume => plume.quad(),
    (pixel, plume) => plume.color_at(pixel.position_2d(), time),
  )
}

fn draw_springs(edit pass: RenderPass, world: World, pixel_size: F32, time: F32) {
  shown = world.springs.map(spring => Vent {
    position: world.terraces.bowls[spring.basin].heart(),
    color: tints.of_dye(spring.dye),
  })

  pass.draw_quads(
    gpu.Buffer.of(shown),
    :premultiplied,
    vent => vent.quad(),
    (pixel, vent) => vent.color_at(pixel.position_2d(), pixel_size, time),
  )
}

fn draw_falls(edit pass: RenderPass, world: World, pixel_size: F32, part_tick: F32) {
  shown = world.hill.falls.map(fall => {
    Droplet(fall, world.terraces, F32(fall.lands_at - world.hill.ticks) - part_tick)
  })

  pass.draw_quads(
    gpu.Buffer.of(shown),
    :alpha,
    droplet => droplet.quad(),
    (pixel, droplet) => droplet.color_at(pixel.position_2d(), pixel_size),
  )
}

fn draw_routes(edit pass: RenderPass, looks: Looks, pixel_size: F32, strand: F32) {
  bends = gpu.Buffer.of(looks.bends)
  pass.draw_quads(
    bends,
    :alpha,
    bend => bend.quad(strand),
    (pixel, bend) => bend.edge_at(pixel.position_2d(), strand, pixel_size),
  )
  pass.draw_quads(
    bends,
    :alpha,
    bend => bend.quad(strand),
    (pixel, bend) => bend.ink_at(pixel.position_2d(), strand, pixel_size),
  )
}

// This comes after the routes, which would otherwise hide a narrow lip's mark.
fn draw_mark(edit pass: RenderPass, world: World, looks: Looks, lip: Size, pixel_size: F32) {
  marked = looks.basins[world.terraces.lips[lip].upper]
  spillways = gpu.Buffer.of(looks.spillways[marked.first_lip..marked.end_lip])
  pass.draw_quads(
    gpu.Buffer.of([Basin { ..marked, first_lip: 0, end_lip: marked.end_lip - marked.first_lip }]),
    :alpha,
    basin => basin.quad(),
    (pixel, basin) => basin.mark_at(spillways.items(), pixel.position_2d(), pixel_size),
  )
}

fn draw_ring(edit pass: RenderPass, center: Vec2, pixel_size: F32) {
  radius = max(0.3, pixel_size * 7)
  pass.draw_quads(
    gpu.Buffer.of([center]),
    :alpha,
    at => Quad.square(at, radius * 1.6),
    (pixel, at) => {
      off_ring = abs((pixel.position_2d() - at).length() - radius) / pixel_size
      black.mix(white, saturate(1.6 - off_ring)).with_alpha(saturate(2.6 - off_ring))
    },
  )
}
