// A pointer for the keyboard. It sends the events that a mouse would, so the tools work the same.
// While it's shown, the hand is under it, and follows no other pointer.
import icons { Icon }
import ./play

// In CSS pixels, so zooming in gives a finer aim.
const step = 8.0

// No browser gives a real pointer this id.
const pointer_id = -2

// How far it is from the middle of the window.
var offset = (0.0, 0.0)
pub var is_shown = false

live pointer = pointer_in(play.camera.width, play.camera.height)

// Where it is in a window of this size.
pub fn pointer_in(width: F64, height: F64) -> PointerEvent {
  PointerEvent {
    id: pointer_id,
    x: (width / 2.0 + @offset.0).clamp(0.0, width),
    y: (height / 2.0 + @offset.1).clamp(0.0, height),
  }
}

// Shift and an arrow move it, and Space is its button. Returns false for any other key.
pub fn press_key(event: KeyEvent) -> Bool {
  if event.ctrl or event.alt or event.meta { return false }
  match event.key {
    "ArrowLeft" if event.shift => move_by(-step, 0.0)
    "ArrowRight" if event.shift => move_by(step, 0.0)
    "ArrowUp" if event.shift => move_by(0.0, -step)
    "ArrowDown" if event.shift => move_by(0.0, step)
    // The first press only shows it, so that nobody carves blind.
    " " if not @is_shown => move_by(0.0, 0.0)
    " " => if not event.repeat { play.press(button(event)) }
    else => return false
  }

  event.prevent_default()
  true
}

pub fn lift_key(event: KeyEvent) {
  if event.key == " " and @is_shown { play.lift(button(event)) }
}

// Call this when another pointer takes the hand. Call it too when the hill loses the focus, since
// Space's release would then go unheard.
pub fn put_away() {
  if @is_shown { play.cancel(@pointer) }
  @is_shown = false
}

fn button(space: KeyEvent) -> PointerEvent {
  PointerEvent { ..@pointer, time_stamp: space.time_stamp }
}

fn move_by(across: F64, down: F64) {
  // It can't take the hand from a mouse or a finger that's down.
  if play.is_pressed and not @is_shown { return }
  @offset =
    (@pointer.x + across - play.camera.width / 2.0, @pointer.y + down - play.camera.height / 2.0)
  @is_shown = true
  play.move(@pointer, if play.is_pressed { :main } else { :all_up })
}

pub view Crosshair() {
  if @is_shown {
    <div class="crosshair" style.left="{@pointer.x}px" style.top="{@pointer.y}px">
      <Icon name={icons.crosshair}/>
    </div>
  }
}
