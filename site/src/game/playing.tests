// Helpers that play a game by itself, or as part of a tour.
import ./driver { Control }
import ./game { Game }
import ./tour { Tour }

pub trait Playable {
  tick(edit self)
  hold_down(edit self, control: Control)
  release_all(edit self)
}

Game is Playable {
  fn tick(edit self) { Game.tick(edit self) }
  fn hold_down(edit self, control: Control) { @driver.hold(control) }
  fn release_all(edit self) { @driver.release_all() }
}

Tour is Playable {
  fn tick(edit self) { Tour.tick(edit self) }
  fn hold_down(edit self, control: Control) { @hold(:pointer(1), control) }
  fn release_all(edit self) { Tour.release_all(edit self) }
}

pub fn pass(edit played: any Playable, seconds: Int) {
  for _ in 0..seconds * 60 { played.tick() }
}

// It stays held. The tick lets the crowd see it.
pub fn press(edit played: any Playable, control: Control) {
  played.hold_down(control)
  played.tick()
}

pub fn let_go(edit played: any Playable) {
  played.release_all()
  played.tick()
}

pub fn hold(edit played: any Playable, control: Control, seconds: Int) {
  played.hold_down(control)
  pass(edit played, seconds)
  let_go(edit played)
}
