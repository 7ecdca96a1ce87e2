// Space and Enter work whichever button has the focus, and most of the toolbar's end an attempt.
// So driving takes the focus from the toolbar, and after that only the keyboard can bring it back.
import browser
import ./play

var is_kept_off_toolbar = false

// The keys, the dashboard and each tick with a control held all call this.
pub fn leave_toolbar() {
  @is_kept_off_toolbar = true
  if document.query_selector(".toolbar :focus") is some(button) { button.blur() }
}

// The click still comes, without moving the focus.
pub fn press_toolbar(event: PointerEvent) {
  if @is_kept_off_toolbar { event.prevent_default() }
}

pub fn enter_toolbar() { @is_kept_off_toolbar = false }

// Whoever comes back to an attempt has driven, though not on this page.
task leave_toolbar_on_coming_back {
  if play.tour.game.is_just_back { leave_toolbar() }
}
