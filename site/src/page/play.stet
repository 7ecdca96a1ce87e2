// The tour that's being played, and the loop that moves it on and draws it.
import browser
import graphics
import ../crowd/crowd { Crowd }
import ../game/bubbles { Bubbles }
import ../game/driver { Control, tick_seconds }
import ../game/tour { Holder, Tour }
import ../world
import ./autosave
import ./focus
import ./overlays
import ./shelf

pub var tour = restored_tour() else Tour(shelf.last_site())
pub var bubbles = Bubbles()

// The latest of the tour's visits to have gone in the book.
var entered_visit: Int? = none
pub live is_new_best = @entered_visit == @tour.visits

fn restored_tour() -> Tour? { Tour.restored(try shelf.last_attempt()) }

pub fn notice_player() { @tour.notice_player() }

pub fn take_wheel() {
  @tour.take_wheel()
  note_driving()
}

pub fn turn_by(degrees: F64) {
  @tour.turn_by(degrees)
  note_driving()
}

pub fn hold(holder: Holder, control: Control) {
  @tour.hold(holder, control)
  note_driving()
}

fn note_driving() {
  focus.leave_toolbar()
  autosave.note_driving()
}

pub fn release(holder: Holder) {
  @tour.release(holder)
  autosave.save_if_driven()
}

pub fn go_to(number: Size) {
  @tour.go_to(number)
  autosave.save_now()
}

pub fn watch(number: Size) {
  @tour.watch(shelf.book.entries.get(number) else panic("only an entry has Watch"))
  autosave.save_now()
}

pub fn start_again() { go_to(@tour.game.number) }

pub fn next_site() { go_to(@tour.game.number + 1) }

pub fn ask_warden() {
  @tour.ask_warden()
  autosave.save_now()
}

pub fn look_around() { @tour.look_around() }

pub fn open_book() {
  shelf.open()
  @tour.pause()
}

pub fn close_book() { @tour.resume() }

// Runs for as long as the page has its GPU.
pub fn run(canvas: HTMLCanvasElement) {
  var crowd = Crowd(@tour.game), visit = @tour.visits
  var last_frame = await Window.next_frame(), unspent = tick_seconds / 4.0
  loop {
    now = await Window.next_frame()

    // Ticks are all the same length. A hidden tab gets no frames, so the gap is limited.
    seconds = if @tour.is_paused { 0.0 } else { min((now - last_frame) / 1000.0, 0.1) }
    unspent += seconds
    last_frame = now
    while unspent >= tick_seconds {
      tick()
      unspent -= tick_seconds
    }

    await fit_to_window(canvas)
    if visit != @tour.visits { (crowd, visit) = (Crowd(@tour.game), @tour.visits) }
    crowd.watch(@tour.game, F32(seconds))
    graphics.resize_to_display(canvas)
    world.draw(@tour.game, crowd, canvas)
  }
}

fn tick() {
  was_parked = @tour.game.drive.is_parked()
  if Control.all.any(control => @tour.game.driver.is_holding(control)) { note_driving() }
  @tour.tick()
  if was_parked or not @tour.game.drive.is_parked() { return }

  // Forgetting the attempt first leaves its room for the entry.
  autosave.save_if_driven()
  if shelf.sign(@tour.game) { @entered_visit = @tour.visits }
}

// Each step measures what the one before has changed. None of it shows until the frame ends.
fn fit_to_window(canvas: HTMLCanvasElement) {
  await next_draw()
  @tour.lay_out(overlays.measure(canvas))
  @bubbles = @bubbles.arranged(@tour.game, overlays.measure_remarks(@tour.game.chatter.remarks))
  await next_draw()
  overlays.fade_over_wince(@tour.game)
}

// Whoever comes back to an attempt has driven, though not on this page.
task protect_restored_attempt {
  if @tour.game.is_just_back { focus.leave_toolbar() }
}

// A key that's let go in another window is never reported.
task release_keys {
  loop {
    await Window.wait_for(["blur"])
    @tour.release_all()
  }
}
