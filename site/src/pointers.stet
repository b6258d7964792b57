// Which pointer has the hand. The crosshair has it while it's shown, and otherwise the mouse or a
// finger does. A press of the mouse or a finger always takes it. Short of that, it changes over
// only while nothing is pressed.
import browser
import ./controls { Buttons }
import ./crosshair
import ./play

// A browser gives the buttons that are down as bits, and the lowest is the main button's.
const main_button_bit = 1

// ## The mouse and fingers

pub fn press(event: PointerEvent) {
  put_crosshair_away()
  play.press(event)
}

// While Space is held the crosshair keeps the hand, since the controls then follow only a pointer
// that's down.
pub fn move(event: PointerEvent) {
  if not play.is_pressed { put_crosshair_away() }
  play.move(event, buttons_of(event))
}

pub fn lift(event: PointerEvent) { play.lift(event) }
pub fn cancel(event: PointerEvent) { play.cancel(event) }

pub fn leave(event: PointerEvent) {
  if not crosshair.is_shown { play.leave(event) }
}

// A finger can't move without being down.
fn buttons_of(event: PointerEvent) -> Buttons {
  down =
    browser.event_of(event.handle)?.as<MouseEvent>()?.buttons else panic("a move is a mouse event")
  if event.touch or (down & main_button_bit) != 0 { return :main }
  if down == 0 { :all_up } else { :others }
}

// ## The crosshair

// Shift and an arrow move it, and Space is its button. Returns false for any other key.
pub fn press_key(event: KeyEvent) -> Bool {
  if event.ctrl or event.alt or event.meta { return false }
  if crosshair.place_after(event) is some((x, y)) {
    show_crosshair_at(x, y)
  } else if event.key != " " {
    return false
  } else if not crosshair.is_shown {
    // The first press only shows it, so that nobody carves blind.
    show_crosshair_at(crosshair.pointer.x, crosshair.pointer.y)
  } else if not event.repeat {
    play.press(crosshair.button(event))
  }

  event.prevent_default()
  true
}

pub fn lift_key(event: KeyEvent) {
  if event.key == " " and crosshair.is_shown { play.lift(crosshair.button(event)) }
}

// Space's release would go unheard once the hill has lost the focus.
pub fn lose_focus() { put_crosshair_away() }

// A mouse keeps its place in a window that's resized, but the crosshair goes with the middle.
pub fn resize(width: F64, height: F64) {
  if crosshair.is_shown { play.jump(crosshair.pointer_in(width, height)) }
  play.resize(width, height)
}

fn show_crosshair_at(x: F64, y: F64) {
  if play.is_pressed and not crosshair.is_shown { return }
  crosshair.show_at(x, y)
  play.move(crosshair.pointer, if play.is_pressed { :main } else { :all_up })
}

fn put_crosshair_away() {
  if crosshair.is_shown { play.cancel(crosshair.pointer) }
  crosshair.hide()
}
