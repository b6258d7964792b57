// The page's state, and what time and the pointer do to it.
import browser
import graphics
import extra/gestures { Motion }
import ./camera { Camera }
import ./picture/looks { Looks }
import ./picture/scene
import ./world { World, ticks_per_second }

pub var world = World(1)
pub var camera = Camera()

var looks = Looks(@world)
var pointers = gestures.Pointers()

// The part of a tick that has passed since the last whole one.
var unspent = 0.0

pub fn pass_time(seconds: F64) {
  @unspent += seconds * F64(ticks_per_second)
  while @unspent >= 1.0 {
    @world.tick()
    @unspent -= 1.0
  }

  @looks.follow(@world, F32(seconds))
}

pub fn draw(canvas: HTMLCanvasElement) {
  graphics.resize_to_display(canvas)
  @camera.resize(F64(canvas.client_width), F64(canvas.client_height))
  scene.draw(@world, @looks, canvas, @camera.in_view(), F32(@unspent))
}

pub fn move_view(motion: Motion) { @camera.follow(motion) }

pub fn zoom_by(scale: F64) {
  move_view(Motion { x: @camera.width / 2.0, y: @camera.height / 2.0, scale })
}

pub fn press(event: PointerEvent) { @pointers.press(event) }

pub fn move(event: PointerEvent) {
  if @pointers.move(event) is some(motion) { move_view(motion) }
}

pub fn lift(event: PointerEvent) { @pointers.lift(event) }

pub fn cancel(event: PointerEvent) { @pointers.cancel(event) }
