// Decides when the game is saved. Only the player's own doing ever is, so a tab that's left alone,
// or to the warden, can't overwrite another's.
import browser
import ./play
import ./shelf

// A long attempt is too much to write in every frame.
const time_between_saves = 500ms

var has_unsaved_driving = false

pub fn save_now() {
  shelf.remember_game(play.tour.game)
  @has_unsaved_driving = false
}

pub fn save_if_driven() {
  if @has_unsaved_driving { save_now() }
}

// The player has touched the wheel or a pedal, so a save will follow.
pub fn note_driving() {
  if play.tour.is_paused or play.tour.game.drive.is_parked() { return }

  // The warden may have brought the player here, or another tab may have chosen a site since.
  shelf.remember_site(play.tour.game.number)
  @has_unsaved_driving = true
  save_after_wait()
}

action save_after_wait() {
  skip if running

  await sleep(time_between_saves)
  save_if_driven()
}

task save_on_leaving {
  loop {
    await Window.wait_for(["blur", "visibilitychange", "pagehide"])
    save_if_driven()
  }
}
