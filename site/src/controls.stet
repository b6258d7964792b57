// Turns the window's pointer events into moves of the hand and of the view.
import extra/gestures { Motion }
import ./camera { Camera }
import ./hand { Hand, Tool }
import ./world { World }

const longest_tap_ms = 500.0

// Which of a pointer's buttons are down. `main` may have others with it.
pub type Buttons = all_up | main | others

// `spot` is where the hand is in the window. `presser` is the pointer whose main button works it,
// and `pressed_at` is the time stamp of its latest press. `drawn_since` is when the hill's picture
// appeared, on the same clock, and is none while there's no picture. `can_press` is what
// `foresee_press` last found, and the preview goes by it.
pub type Controls {
  pub readonly camera: Camera,
  pub readonly hand: Hand,
  pub readonly can_press: Bool = false,
  pointers: gestures.Pointers,
  holds_other_button: Bool = false,
  spot: (F64, F64)? = none,
  presser: Int? = none,
  pressed_at: F64 = 0.0,
  drawn_since: F64? = none,
}
  // No tool has hold of a hill that isn't drawn, or has hold without a pointer.
  claim if @hand.is_at_work() { @drawn_since is not none and @presser is not none }
  claim every pub method except [press] { identical(@pressed_at, old @pressed_at) }

pub fn Controls.new() -> Controls {
  Controls { camera: Camera(), hand: Hand(), pointers: gestures.Pointers() }
}

fn Controls.is_drawn(self) -> Bool { @drawn_since is not none }
pub fn Controls.is_pressed(self) -> Bool { @pointers.count() > 0 }

pub fn Controls.show_picture(edit self, time_stamp: F64) {
  if not @is_drawn() { @drawn_since = time_stamp }
}

// Any press that's held ends here, with no last stroke.
pub fn Controls.lose_picture(edit self, world: World) {
  claim not @is_drawn()

  @hand.let_go(world)
  (@drawn_since, @can_press, @pointers) = (none, false, gestures.Pointers())
}

// Forgets every rim and spring, since the hill is about to be replaced.
pub fn Controls.leave_hill(edit self, world: World) {
  @lose_picture(world)
  @hand.leave()
}

pub fn Controls.choose(edit self, tool: Tool, world: World) { @hand.choose(tool, world) }

// Takes a pointer to be somewhere else, with no drag on the way. The hand joins it at the next
// resize.
pub fn Controls.jump(edit self, event: PointerEvent) {
  // The motion is thrown away, so that it's no part of the next drag.
  _ = @pointers.move(event)
  @spot = (event.x, event.y)
}

pub fn Controls.resize(edit self, width: F64, height: F64, world: World) {
  @camera.resize(width, height)
  @keep_hand_in_place(world)
}

pub fn Controls.move_view(edit self, motion: Motion, world: World) {
  @camera.follow(motion)
  @keep_hand_in_place(world)
}

// The hill slides under the pointer when the view moves, and that's no drag.
fn Controls.keep_hand_in_place(edit self, world: World) {
  if @spot is some((x, y)) { @hand.place(@camera.point_under(x, y), world) }
}

pub fn Controls.turn_wheel(edit self, event: PointerEvent, world: World) {
  @move_view(gestures.wheel(event, always_zooms: true), world)
}

pub fn Controls.pass_time(edit self, seconds: F64, edit world: World) {
  claim old @hand.is_at_work() or identical(world, old world)

  @hand.pass_time(seconds, edit world)
}

// The one test of whether a press gets to the hill, be it a real press or the preview's.
fn Controls.reaches_hill(self, time_stamp: F64, is_on_panel: Bool) -> Bool {
  not is_on_panel and @drawn_since is some(since) and since <= time_stamp
}

// Finds whether a press that was made `now`, where the hand is, would reach its rim. A browser
// sends no press at all while another of the mouse's buttons is down.
pub fn Controls.foresee_press(edit self, now: F64, is_on_panel: fn(F64, F64) -> Bool) {
  @can_press = not @holds_other_button
    and @hand.lip is not none
    and @spot is some((x, y))
    and @reaches_hill(now, is_on_panel(x, y))
}

// A second finger, or any button but the main one, moves the view whatever the tool is.
pub fn Controls.press(
  edit self,
  event: PointerEvent,
  edit world: World,
  is_on_panel: Bool = false,
) {
  // A press on a panel takes hold of no rim and no spring.
  claim if is_on_panel { not @hand.is_at_work() }
  claim identical(world.hill, old world.hill) and world.springs == old world.springs

  // Nor does one that began before the picture appeared, and has been waiting for the page.
  claim if @hand.is_at_work() { @drawn_since is some(since) and since <= event.time_stamp }
  claim if @hand.is_at_work() {
    event.button == 0 and @presser == event.id and identical(@pressed_at, event.time_stamp)
  }

  // Whatever the hand goes on to change can be taken back.
  claim before Hand.press(_, _, _) { World.begin_press called }

  @pointers.press(event)
  @presser = if event.button == 0 and @pointers.count() == 1 { event.id } else { none }
  if @presser is none {
    @hand.start_panning()
  } else if not @reaches_hill(event.time_stamp, is_on_panel) and @hand.tool != :look {
    @hand.let_go(world)
  } else {
    (@spot, @pressed_at) = ((event.x, event.y), event.time_stamp)
    world.begin_press()
    @hand.press(@camera.point_under(event.x, event.y), world)
  }
}

pub fn Controls.move(edit self, event: PointerEvent, buttons: Buttons, edit world: World) {
  claim old @hand.is_at_work() or identical(world, old world)

  // Once its own button is up, a tool is let go, and isn't dragged any further.
  claim if old @presser == event.id and buttons != :main { not @hand.is_at_work() }
  claim before Hand.move(hand, _, _) {
    buttons == :main or old @presser != event.id or not hand.is_at_work()
  }

  // While another button is down, a browser reports the main one's release as a move.
  if @presser == event.id and buttons != :main { @lift(event, edit world) }
  @holds_other_button = buttons == :others
  if @pointers.count() > 0 {
    motion = @pointers.move(event) else return
    if @hand.grip == :panning { @move_view(motion, world) }
  }

  @spot = (event.x, event.y)
  @hand.move(@camera.point_under(event.x, event.y), edit world)
}

pub fn Controls.lift(edit self, event: PointerEvent, edit world: World) {
  claim old @hand.is_at_work() or identical(world, old world)
  claim if old @presser == event.id { not @hand.is_at_work() }

  // Letting go changes a spring only within half a second of pressing it.
  claim event.time_stamp - @pressed_at <= 500.0 or world.springs == old world.springs

  @holds_other_button = false
  was_tap = @pointers.lift(event) and event.time_stamp - @pressed_at <= longest_tap_ms
  if @presser == event.id or @pointers.count() == 0 {
    @hand.lift(was_tap, edit world)
    @presser = none
  }
}

pub fn Controls.can_undo(self, world: World) -> Bool {
  @is_drawn() and not @is_pressed() and world.can_undo()
}

pub fn Controls.undo(self, edit world: World) {
  claim if @pointers.count() > 0 or not (old world).can_undo() { identical(world, old world) }
  claim @is_drawn() or identical(world, old world)

  if @can_undo(world) { world.undo() }
}

pub fn Controls.cancel(edit self, event: PointerEvent) {
  @pointers.cancel(event)
  @spot = none
  @hand.leave()
}

// A finger leaves whenever it lifts, and what it last touched should stay picked out.
pub fn Controls.leave(edit self, event: PointerEvent) {
  @spot = none
  if not event.touch { @hand.leave() }
}
