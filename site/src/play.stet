// The page's state, and what time and the pointer do to it.
import browser
import graphics
import extra/gestures { Motion }
import ./controls { Buttons, Controls }
import ./hand { Tool }
import ./outlook { Outlook }
import ./panels
import ./picture/courses { Courses }
import ./picture/looks { Looks }
import ./picture/scene
import ./saves
import ./world { World, ticks_per_second }

pub table Pace | speed: F64 {
  paused       | 0.0
  usual        | 1.0
  fast         | 6.0
}

pub var pace = Pace.usual
pub var world = saves.load() else World(1)
pub var shows_streams = false
pub live camera = @controls.camera
pub live hand = @controls.hand
pub live is_pressed = @controls.is_pressed()
pub live can_undo = @controls.can_undo(@world)
pub live sounding = @hand.sound(@world)
pub live outlook = Outlook(@world, @hand, @shows_streams, @can_press)

live can_press = @controls.can_press
live courses = Courses(@outlook)
var looks = Looks(@world)
var controls = Controls()

// The part of a tick that has passed since the last whole one.
var unspent = 0.0

// Switches to a pace, or back to the usual one if it's at that pace already.
pub fn toggle_pace(chosen: Pace) {
  @pace = if @pace == chosen { :usual } else { chosen }
}

pub fn toggle_streams() { @shows_streams = not @shows_streams }

pub fn set_crust(grows: Bool) { @world.grows_crust = grows }

pub fn start_over(seed: Int) {
  grows = @world.grows_crust
  @controls.leave_hill(@world)
  @world = World(seed)
  @looks = Looks(@world)
  set_crust(grows)
}

pub fn pass_time(seconds: F64) {
  @unspent += seconds * @pace.speed * F64(ticks_per_second)
  while @unspent >= 1.0 {
    @world.tick()
    @unspent -= 1.0
  }

  @controls.pass_time(seconds, edit @world)
  @looks.follow(@world, F32(seconds))
  @looks.aim_at(@hand.lip)
  @looks.ringed = @sounding?.outlet
  foresee_press()
  @looks.show_routes(@courses, @world.terraces)
}

pub fn draw(canvas: HTMLCanvasElement) {
  graphics.resize_to_display(canvas)
  scene.draw(@world, @looks, canvas, @camera.in_view(), F32(@unspent))
  @controls.show_picture(window.performance.now())
}

pub fn lose_picture() { @controls.lose_picture(@world) }

// ## The view and the pointer

pub fn resize(width: F64, height: F64) { @controls.resize(width, height, @world) }
pub fn move_view(motion: Motion) { @controls.move_view(motion, @world) }

pub fn zoom_by(scale: F64) {
  move_view(Motion { x: @camera.width / 2.0, y: @camera.height / 2.0, scale })
}

pub fn choose(tool: Tool) { @controls.choose(tool, @world) }
pub fn undo() { @controls.undo(edit @world) }
pub fn turn_wheel(event: PointerEvent) { @controls.turn_wheel(event, @world) }

pub fn press(event: PointerEvent) {
  is_on_panel = panels.block_press(event.x, event.y, event.time_stamp)
  @controls.press(event, edit @world, is_on_panel: is_on_panel)
}

pub fn move(event: PointerEvent, buttons: Buttons) {
  @controls.move(event, buttons, edit @world)
  foresee_press()
}

pub fn lift(event: PointerEvent) { @controls.lift(event, edit @world) }
pub fn jump(event: PointerEvent) { @controls.jump(event) }
pub fn cancel(event: PointerEvent) { @controls.cancel(event) }
pub fn leave(event: PointerEvent) { @controls.leave(event) }

// Only the browser knows where the panels are, so no live value can follow them. They're looked for
// after each move, and in each frame, since one can appear under a pointer that's still.
fn foresee_press() {
  now = window.performance.now()
  @controls.foresee_press(now, (x, y) => panels.block_press(x, y, now))
}
