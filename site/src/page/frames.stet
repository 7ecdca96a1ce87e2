// The loop that moves the tour on, fits it to the window and draws it.
import browser
import graphics
import ../crowd/crowd { Crowd }
import ../game/bubbles { Bubbles }
import ../game/driver { Control, tick_seconds }
import ../world
import ./autosave
import ./focus
import ./overlays
import ./play

// A hidden tab gets no frames, so a longer gap than this isn't made up for.
const longest_frame_seconds = 0.1

// At 60 or 120 frames a second, frames come a tick or half a tick apart. If they fell just as a
// tick was due, a little jitter would move it from one frame to the next, and the rig would
// stutter. Starting a quarter of a tick in keeps them clear of that at both rates.
const head_start_seconds = tick_seconds / 4.0

pub var bubbles = Bubbles()

// Runs for as long as the page has its GPU.
pub fn run(canvas: HTMLCanvasElement) {
  var crowd = Crowd(play.tour.game), visit = play.tour.visits
  var last_frame = await Window.next_frame(), unspent = head_start_seconds
  loop {
    now = await Window.next_frame()
    elapsed = min((now - last_frame) / 1000.0, longest_frame_seconds)
    seconds = if play.tour.is_paused { 0.0 } else { elapsed }
    last_frame = now

    // Ticks are all the same length, so what's left of a frame's time goes toward the next.
    unspent += seconds
    while unspent >= tick_seconds {
      note_held_controls()
      play.tick()
      unspent -= tick_seconds
    }

    await fit_to_window(canvas)
    if visit != play.tour.visits { (crowd, visit) = (Crowd(play.tour.game), play.tour.visits) }
    crowd.watch(play.tour.game, F32(seconds))
    graphics.resize_to_display(canvas)
    world.draw(play.tour.game, crowd, canvas)
  }
}

// A control that's held sends no more events, but the player is still driving.
fn note_held_controls() {
  if Control.all.any(control => play.tour.game.driver.is_holding(control)) {
    focus.leave_toolbar()
    autosave.note_driving()
  }
}

// Each step measures what the one before has changed. None of it shows until the frame ends.
fn fit_to_window(canvas: HTMLCanvasElement) {
  await next_draw()
  play.lay_out(overlays.measure(canvas))
  sizes = overlays.measure_remarks(play.tour.game.chatter.remarks)
  @bubbles = @bubbles.arranged(play.tour.game, sizes)
  await next_draw()
  overlays.fade_over_wince(play.tour.game)
}
