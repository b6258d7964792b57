// What lies over the hill. The totals, the card and the hint let the pointer through to the canvas,
// or the card would come and go as it appeared under it. The crosshair gets behind all of them.
import browser

const double_click_ms = 500.0

// When the page last heard a click or a tap on a dialog or on a notice's button.
var closed_at: F64? = none

// A dialog keeps its clicks from bubbling, so they're heard on their way down. One that a key makes
// has a `detail` of 0.
pub fn watch_for_closing() {
  document.on_click(click => {
    closer = click.target_element?.closest("dialog, .alert button")
    if closer is not none and click.detail > 0 { @closed_at = window.performance.now() }
  }, capture: true)
}

// Whether any is drawn at this point of the window. One that a click has just closed counts as
// being everywhere. Pass a press's own time stamp, since a busy page hears of it late.
pub fn cover(x: F64, y: F64, time_stamp: F64) -> Bool {
  if @closed_at is some(click) and time_stamp <= click + double_click_ms { return true }
  document.query_selector_all(".panel, .hint, .alert, .zoom > *").any(panel => {
    box = panel.get_bounding_client_rect()
    box.left <= x <= box.right and box.top <= y <= box.bottom and box.width > 0.0
  })
}
