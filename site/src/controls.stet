// Turns the window's pointer events into moves of the hand and of the view.
import extra/gestures { Motion }
import ./camera { Camera }
import ./hand { Hand }
import ./world { World }

const longest_tap_ms = 500.0

// `spot` is where the hand is in the window. `pressed_at` is the time stamp of its latest press.
pub type Controls {
  pub readonly camera: Camera,
  pub hand: Hand,
  pointers: gestures.Pointers,
  pub readonly spot: (F64, F64)? = none,
  pressed_at: F64 = 0.0,
}
  claim every pub method except [press] { identical(@pressed_at, old @pressed_at) }

pub fn Controls.new() -> Controls {
  Controls { camera: Camera(), hand: Hand(), pointers: gestures.Pointers() }
}

pub fn Controls.resize(edit self, width: F64, height: F64, world: World) {
  @camera.resize(width, height)
  @keep_hand_in_place(world)
}

pub fn Controls.move_view(edit self, motion: Motion, world: World) {
  @camera.follow(motion)
  @keep_hand_in_place(world)
}

// The hill slides under the pointer when the view moves, and that's no drag.
fn Controls.keep_hand_in_place(edit self, world: World) {
  if @spot is some((x, y)) { @hand.place(@camera.point_under(x, y), world) }
}

pub fn Controls.turn_wheel(edit self, event: PointerEvent, world: World) {
  @move_view(gestures.wheel(event, always_zooms: true), world)
}

pub fn Controls.pass_time(edit self, seconds: F64, edit world: World) {
  @hand.pass_time(seconds, edit world)
}

// A second finger, or any button but the main one, moves the view whatever the tool is.
pub fn Controls.press(
  edit self,
  event: PointerEvent,
  edit world: World,
  is_on_panel: Bool = false,
) {
  // A press on a panel takes hold of no rim and no spring.
  claim if is_on_panel { not @hand.is_at_work() }
  claim identical(world.hill, old world.hill) and world.springs == old world.springs
  claim if @hand.is_at_work() { identical(@pressed_at, event.time_stamp) }

  // Whatever the hand goes on to change can be taken back.
  claim before Hand.press(_, _, _) { World.begin_press called }

  @pointers.press(event)
  if event.button != 0 or @pointers.count() != 1 {
    @hand.start_panning()
  } else if is_on_panel and @hand.tool != :look {
    @hand.let_go(world)
  } else {
    (@spot, @pressed_at) = ((event.x, event.y), event.time_stamp)
    world.begin_press()
    @hand.press(@camera.point_under(event.x, event.y), world)
  }
}

pub fn Controls.move(edit self, event: PointerEvent, edit world: World) {
  if @pointers.count() > 0 {
    motion = @pointers.move(event) else return
    if @hand.grip == :panning { @move_view(motion, world) }
  }

  @spot = (event.x, event.y)
  @hand.move(@camera.point_under(event.x, event.y), edit world)
}

pub fn Controls.lift(edit self, event: PointerEvent, edit world: World) {
  // Letting go changes a spring only within half a second of pressing it.
  claim event.time_stamp - @pressed_at <= 500.0 or world.springs == old world.springs

  was_tap = @pointers.lift(event) and event.time_stamp - @pressed_at <= longest_tap_ms
  if @pointers.count() == 0 { @hand.lift(was_tap, edit world) }
}

pub fn Controls.can_undo(self, world: World) -> Bool { @pointers.count() == 0 and world.can_undo() }

pub fn Controls.undo(self, edit world: World) {
  claim if @pointers.count() > 0 or not (old world).can_undo() { identical(world, old world) }

  if @can_undo(world) { world.undo() }
}

pub fn Controls.cancel(edit self, event: PointerEvent) {
  @pointers.cancel(event)
  @spot = none
  @hand.leave()
}

// A finger leaves whenever it lifts, and what it last touched should stay picked out.
pub fn Controls.leave(edit self, event: PointerEvent) {
  @spot = none
  if not event.touch { @hand.leave() }
}
