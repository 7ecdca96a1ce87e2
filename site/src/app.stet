// The page: a canvas that fills the window, with the words and the controls over it.
import browser
import gpu
import ./page/dashboard { Dashboard }
import ./page/double_click
import ./page/frames
import ./page/keys
import ./page/markers { FlagPointer, Remarks }
import ./page/play
import ./page/signs { SiteSign, VerdictSign }
import ./page/toolbar { Toolbar }

var screen: HTMLCanvasElement? = none
var has_gpu: Bool? = none

// A browser may take its GPU away, as after a long sleep, and then have none for a while.
task find_gpu {
  loop {
    @has_gpu = await gpu.start()
    if @has_gpu == true {
      await gpu.lost()
      @has_gpu = none
    }

    await sleep(2s)
  }
}

task run_game {
  run while @has_gpu == true and @screen is some(canvas)

  await frames.run(canvas)
}

view Page() {
  live verdict = play.tour.game.verdict()

  <main
    class="light"
    on.mount={double_click.guard(element)}
    on.keydown={keys.press(event)}
    on.keyup={keys.lift(event)}
    on.pointerdown={double_click.note_press(event)}
    on.pointerup={dashboard.lift(event)}
    on.pointercancel={dashboard.lift(event)}
  >
    <canvas
      role="img"
      aria-label="A car and caravan, seen from overhead in a field that's packed with campers in sun hats."
      on.mount={@screen = element}
      on.pointerdown={dashboard.press_crowd(event)}
      on.pointermove={dashboard.drag(event)}
    ></canvas>
    <Remarks/>
    <FlagPointer/>
    <SiteSign/>
    <Toolbar/>
    if @verdict is some(verdict) { <VerdictSign verdict={verdict}/> } else { <Dashboard/> }
    if @has_gpu == false { <p class="no-gpu" role="alert">"This page needs WebGPU."</p> }
  </main>
}
