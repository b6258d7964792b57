// What lies over the hill. The totals, the card and the hint let the pointer through to the canvas,
// or the card would come and go as it appeared under it. The crosshair gets behind all of them.
import browser

// Whether any is drawn at this point of the window.
pub fn cover(x: F64, y: F64) -> Bool {
  document.query_selector_all(".panel, .hint, .alert, .zoom > *").any(panel => {
    box = panel.get_bounding_client_rect()
    box.left <= x <= box.right and box.top <= y <= box.bottom and box.width > 0.0
  })
}
