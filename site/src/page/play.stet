// The game that's being played, and the loop that moves it on and draws it.
import browser
import graphics
import ../game/driver { Control, tick_seconds }
import ../game/game { Game }
import ../world

pub var game = Game(0)

pub fn hold(control: Control) { @game.driver.hold(control) }

pub fn release(control: Control) { @game.driver.release(control) }

pub fn run(canvas: HTMLCanvasElement) {
  var last_frame = await Window.next_frame(), unspent = tick_seconds / 4.0
  loop {
    now = await Window.next_frame()

    // Ticks are all the same length. A hidden tab gets no frames, so the gap is limited.
    unspent = min(unspent + (now - last_frame) / 1000.0, 6.25 * tick_seconds)
    last_frame = now
    while unspent >= tick_seconds {
      @game.tick()
      unspent -= tick_seconds
    }

    graphics.resize_to_display(canvas)
    world.draw(@game, canvas)
  }
}

// A key that's let go in another window is never reported.
task release_keys {
  loop {
    await Window.wait_for(["blur"])
    @game.driver.release_all()
  }
}
