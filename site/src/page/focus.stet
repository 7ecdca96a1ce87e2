// Space and Enter work whichever button has the focus, and most of the toolbar's end an attempt.
// So driving takes the focus from the toolbar, and after that only the keyboard can bring it back.
import browser

var is_kept_off_toolbar = false

pub fn leave_toolbar() {
  @is_kept_off_toolbar = true
  if document.query_selector(".toolbar :focus") is some(button) { button.blur() }
}

// The click still comes, without moving the focus.
pub fn press_toolbar(event: PointerEvent) {
  if @is_kept_off_toolbar { event.prevent_default() }
}

pub fn enter_toolbar() { @is_kept_off_toolbar = false }
