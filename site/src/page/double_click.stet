// Each of the book's buttons closes it, so the second half of a double click would land on whatever
// was underneath. That press is ignored.
import browser
import ../rules/geometry { point }

const most_milliseconds = 500.0
const most_pixels = 20.0

var click_in_book: PointerEvent? = none

// Whether the latest press is being ignored. That lasts however long it's held.
var is_ignoring = false

// Space and Enter send clicks too, with a count of 0.
pub fn note_click_in_book(click: PointerEvent) {
  if click.click_count > 0 { @click_in_book = click }
}

// It goes by when each happened, which on a busy page can be well before it's heard.
pub fn is_second_half(press: PointerEvent) -> Bool {
  first = @click_in_book else return false
  moved = point(press.client_x - first.client_x, press.client_y - first.client_y)
  press.time_stamp - first.time_stamp <= most_milliseconds and moved.length() <= most_pixels
}

// A press never leaves a dialog, so each of those calls this, as well as the page.
pub fn note_press(press: PointerEvent) { @is_ignoring = is_second_half(press) }

// An ignored press moves no focus, and its click is stopped before any button hears it.
pub fn guard(page: HTMLElement) {
  page.on_mousedown(event => stop_if_ignored(event), capture: true)
  page.on_click(event => stop_if_ignored(event), capture: true)
}

fn stop_if_ignored(event: MouseEvent) {
  if @is_ignoring and event.detail > 0 {
    event.prevent_default()
    event.stop_propagation()
  }
}
