// The tour that's being played, and all that the player can do to it. frames.stet keeps it going.
import browser
import ../game/driver { Control }
import ../game/layout { Layout }
import ../game/tour { Holder, Tour }
import ./autosave
import ./shelf

pub var tour = restored_tour() else Tour(shelf.last_site())

// The latest of the tour's visits to have gone in the book.
var entered_visit: Int? = none
pub live is_new_best = @entered_visit == @tour.visits

fn restored_tour() -> Tour? { Tour.restored(try shelf.last_attempt()) }

pub fn notice_player() { @tour.notice_player() }

pub fn take_wheel() {
  @tour.take_wheel()
  autosave.note_driving()
}

pub fn turn_by(degrees: F64) {
  @tour.turn_by(degrees)
  autosave.note_driving()
}

pub fn hold(holder: Holder, control: Control) {
  @tour.hold(holder, control)
  autosave.note_driving()
}

pub fn release(holder: Holder) {
  @tour.release(holder)
  autosave.save_if_driven()
}

pub fn go_to(number: Size) {
  @tour.go_to(number)
  autosave.save_now()
}

pub fn watch(number: Size) {
  @tour.watch(shelf.book.entries.get(number) else panic("only an entry has Watch"))
  autosave.save_now()
}

pub fn start_again() { go_to(@tour.game.number) }

pub fn next_site() { go_to(@tour.game.number + 1) }

pub fn ask_warden() {
  @tour.ask_warden()
  autosave.save_now()
}

pub fn look_around() { @tour.look_around() }

pub fn open_book() {
  shelf.open()
  @tour.pause()
}

pub fn close_book() { @tour.resume() }

pub fn lay_out(take layout: Layout) { @tour.lay_out(layout) }

// A drive is offered to the book in the tick that it parks.
pub fn tick() {
  was_parked = @tour.game.drive.is_parked()
  @tour.tick()
  if was_parked or not @tour.game.drive.is_parked() { return }

  // Forgetting the attempt first leaves its room for the entry.
  autosave.save_if_driven()
  if shelf.sign(@tour.game) { @entered_visit = @tour.visits }
}

// A key that's let go in another window is never reported.
task release_keys {
  loop {
    await Window.wait_for(["blur"])
    @tour.release_all()
  }
}
