// A pointer for the keyboard. It makes the events that a mouse would, so the tools work the same.
// pointers.stet says when it has the hand.
import icons { Icon }
import ./play

// In CSS pixels, so zooming in gives a finer aim.
const step = 8.0

// No browser gives a real pointer this id.
const pointer_id = -2

// How far it is from the middle of the window.
var offset = (0.0, 0.0)
pub var is_shown = false

pub live pointer = pointer_in(play.camera.width, play.camera.height)

// Where it is in a window of this size.
pub fn pointer_in(width: F64, height: F64) -> PointerEvent {
  PointerEvent {
    id: pointer_id,
    x: (width / 2.0 + @offset.0).clamp(0.0, width),
    y: (height / 2.0 + @offset.1).clamp(0.0, height),
  }
}

// The event for Space going down or up.
pub fn button(space: KeyEvent) -> PointerEvent {
  PointerEvent { ..@pointer, time_stamp: space.time_stamp }
}

// Where Shift and an arrow would take it. It's none for any other key.
pub fn place_after(event: KeyEvent) -> (F64, F64)? {
  if not event.shift { return none }
  match event.key {
    "ArrowLeft" => (@pointer.x - step, @pointer.y)
    "ArrowRight" => (@pointer.x + step, @pointer.y)
    "ArrowUp" => (@pointer.x, @pointer.y - step)
    "ArrowDown" => (@pointer.x, @pointer.y + step)
    else => none
  }
}

pub fn show_at(x: F64, y: F64) {
  @offset = (x - play.camera.width / 2.0, y - play.camera.height / 2.0)
  @is_shown = true
}

pub fn hide() { @is_shown = false }

pub view Crosshair() {
  if @is_shown {
    <div class="crosshair" style.left="{@pointer.x}px" style.top="{@pointer.y}px">
      <Icon name={icons.crosshair}/>
    </div>
  }
}
