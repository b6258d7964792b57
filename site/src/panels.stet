// Which presses count as being on a panel, and so may not change the hill.
//
// The totals, the card and the hint let the pointer through to the canvas, or the card would come
// and go as it appeared under it. The crosshair gets behind all of the panels.
import browser

const double_click_ms = 500.0

// When the page last heard a click or a tap in a dialog or on a notice's button.
var clicked_at: F64? = none

// A dialog keeps its clicks from bubbling, so they're heard on their way down. One that a key makes
// has a `detail` of 0.
pub fn watch_clicks() {
  document.on_click(click => {
    clicked = click.target_element?.closest("dialog, .alert button")
    if clicked is not none and click.detail > 0 { @clicked_at = window.performance.now() }
  }, capture: true)
}

// Pass a press's own time stamp, since a busy page hears of it late.
pub fn block_press(x: F64, y: F64, time_stamp: F64) -> Bool {
  may_be_second_click(time_stamp) or is_drawn_over(x, y)
}

// The first half of a double click may have closed the dialog or the notice that it was aimed at.
fn may_be_second_click(time_stamp: F64) -> Bool {
  @clicked_at is some(click) and time_stamp <= click + double_click_ms
}

fn is_drawn_over(x: F64, y: F64) -> Bool {
  document.query_selector_all(".panel, .hint, .alert, .zoom > *").any(panel => {
    box = panel.get_bounding_client_rect()
    box.left <= x <= box.right and box.top <= y <= box.bottom and box.width > 0.0
  })
}
