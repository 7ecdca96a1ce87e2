// The tour that's being played, and the loop that moves it on and draws it.
import browser
import graphics
import ../crowd/crowd { Crowd }
import ../game/driver { Control, tick_seconds }
import ../game/tour { Holder, Tour }
import ../world
import ./overlays

pub var tour = Tour()

// The window's width over its height.
pub var aspect = 1.6

pub fn notice_player() { @tour.notice_player() }

pub fn take_wheel() { @tour.take_wheel() }

pub fn turn_by(degrees: F64) { @tour.turn_by(degrees) }

pub fn hold(holder: Holder, control: Control) { @tour.hold(holder, control) }

pub fn release(holder: Holder) { @tour.release(holder) }

pub fn start_again() { @tour.go_to(@tour.game.number) }

pub fn next_site() { @tour.go_to(@tour.game.number + 1) }

pub fn ask_warden() { @tour.ask_warden() }

pub fn look_around() { @tour.look_around() }

// Runs for as long as the page has its GPU.
pub fn run(canvas: HTMLCanvasElement) {
  var crowd = Crowd(@tour.game), visit = @tour.visits
  var last_frame = await Window.next_frame(), unspent = tick_seconds / 4.0
  loop {
    now = await Window.next_frame()

    // This comes before the ticks, while the page is still laid out for this moment of the game.
    overlays.fade_over_wince(@tour.game, canvas)

    // Ticks are all the same length. A hidden tab gets no frames, so the gap is limited.
    seconds = min((now - last_frame) / 1000.0, 0.1)
    unspent += seconds
    last_frame = now
    while unspent >= tick_seconds {
      @tour.tick()
      unspent -= tick_seconds
    }

    if visit != @tour.visits { (crowd, visit) = (Crowd(@tour.game), @tour.visits) }
    crowd.watch(@tour.game, F32(seconds))
    graphics.resize_to_display(canvas)
    @aspect = F64(canvas.width) / F64(canvas.height)
    world.draw(@tour.game, crowd, canvas)
  }
}

// A key that's let go in another window is never reported.
task release_keys {
  loop {
    await Window.wait_for(["blur"])
    @tour.release_all()
  }
}
