// The game that's being played, and the loop that moves it on and draws it.
import browser
import graphics
import ../crowd/crowd { Crowd }
import ../game/driver { Control, tick_seconds }
import ../game/game { Game }
import ../world

pub var game = Game(0)

pub fn hold(control: Control) { @game.driver.hold(control) }

pub fn release(control: Control) { @game.driver.release(control) }

pub fn run(canvas: HTMLCanvasElement) {
  var crowd = Crowd(@game)
  var last_frame = await Window.next_frame(), unspent = tick_seconds / 4.0
  loop {
    now = await Window.next_frame()

    // Ticks are all the same length. A hidden tab gets no frames, so the gap is limited.
    seconds = min((now - last_frame) / 1000.0, 0.1)
    unspent += seconds
    last_frame = now
    while unspent >= tick_seconds {
      @game.tick()
      unspent -= tick_seconds
    }

    crowd.watch(@game, F32(seconds))
    graphics.resize_to_display(canvas)
    world.draw(@game, crowd, canvas)
  }
}

// A key that's let go in another window is never reported.
task release_keys {
  loop {
    await Window.wait_for(["blur"])
    @game.driver.release_all()
  }
}
