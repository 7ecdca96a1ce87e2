// The keyboard.
import ../game/driver { Control }
import ./focus
import ./play
import ./toolbar

table control_for(key: Str) -> Control? {
  "arrowleft" or "a"  => :left
  "arrowright" or "d" => :right
  "arrowdown" or "s"  => :reverse
  "arrowup" or "w"    => :forward
  else                => none
}

pub fn press(event: KeyEvent) {
  toolbar.press(event)
  if event.ctrl or event.meta or event.alt { return }
  control = control_for(event.key.lower_ascii()) else return
  event.prevent_default()

  // A key that was down as the page reloaded goes on repeating.
  if event.repeat and play.tour.game.is_just_back { return }
  focus.leave_toolbar()
  play.hold(:key(event.code), control)
}

pub fn lift(event: KeyEvent) { play.release(:key(event.code)) }
