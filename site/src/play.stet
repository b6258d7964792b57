// The page's state, and what time and the pointer do to it.
import browser
import graphics
import extra/gestures { Motion }
import ./camera { Camera }
import ./hand { Hand, Tool }
import ./picture/looks { Looks }
import ./picture/scene
import ./rules/census { Sounding }
import ./world { World, ticks_per_second }

pub table Pace | speed: F64 {
  paused       | 0.0
  usual        | 1.0
  fast         | 6.0
}

pub var pace = Pace.usual
pub var world = World(1)
pub var camera = Camera()
pub var hand = Hand()

// The pool under the pointer. It's hidden while the view moves, when it would only flicker.
pub live sounding = sound(@world, @hand)

var looks = Looks(@world)
var pointers = gestures.Pointers()

// The part of a tick that has passed since the last whole one.
var unspent = 0.0

// Switches to a pace, or back to the usual one if it's at that pace already.
pub fn toggle_pace(chosen: Pace) {
  @pace = if @pace == chosen { :usual } else { chosen }
}

pub fn set_crust(grows: Bool) { @world.grows_crust = grows }

pub fn start_over(seed: Int) {
  grows = @world.grows_crust
  @hand.leave()
  @world = World(seed)
  @looks = Looks(@world)
  set_crust(grows)
}

pub fn pass_time(seconds: F64) {
  @unspent += seconds * @pace.speed * F64(ticks_per_second)
  while @unspent >= 1.0 {
    @world.tick()
    @unspent -= 1.0
  }

  @hand.pass_time(seconds, edit @world)
  @looks.follow(@world, F32(seconds))
  @looks.aim_at(@hand.lip)
  @looks.ringed = @sounding?.outlet
}

pub fn draw(canvas: HTMLCanvasElement) {
  graphics.resize_to_display(canvas)
  @camera.resize(F64(canvas.client_width), F64(canvas.client_height))
  scene.draw(@world, @looks, canvas, @camera.in_view(), F32(@unspent))
}

pub fn move_view(motion: Motion) { @camera.follow(motion) }

pub fn zoom_by(scale: F64) {
  move_view(Motion { x: @camera.width / 2.0, y: @camera.height / 2.0, scale })
}

// ## The pointer

fn sound(world: World, hand: Hand) -> Sounding? {
  if hand.grip == :panning { return none }

  // A rim belongs to the pool behind it, even if the pointer is a little below it.
  if hand.lip is some(lip) { return Sounding(world.hill, world.terraces.lips[lip].upper) }
  Sounding(world.hill, try world.terraces.basin_at(try hand.position))
}

pub fn choose(tool: Tool) { @hand.choose(tool, @world) }

// A second finger, or any button but the main one, moves the view whatever the tool is.
pub fn press(event: PointerEvent) {
  @pointers.press(event)
  if event.button == 0 and @pointers.count() == 1 {
    @hand.press(@camera.point_under(event.x, event.y), @world)
  } else {
    @hand.start_panning()
  }
}

pub fn move(event: PointerEvent) {
  if @pointers.count() > 0 {
    motion = @pointers.move(event) else return
    if @hand.grip == :panning { move_view(motion) }
  }

  @hand.move(@camera.point_under(event.x, event.y), edit @world)
}

pub fn lift(event: PointerEvent) {
  was_tap = @pointers.lift(event)
  if @pointers.count() == 0 { @hand.lift(was_tap, edit @world) }
}

pub fn cancel(event: PointerEvent) {
  @pointers.cancel(event)
  @hand.leave()
}

// A finger leaves whenever it lifts, and what it last touched should stay picked out.
pub fn leave(event: PointerEvent) {
  if not event.touch { @hand.leave() }
}
