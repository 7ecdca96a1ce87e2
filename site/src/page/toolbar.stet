// The buttons in the corner, their shortcuts, and the book and the help that they open.
import icons { Icon }
import widgets/dialog
import widgets/shortcuts { Command }
import widgets/tooltips
import ./dashboard
import ./double_click
import ./focus
import ./play
import ./visitors_book { VisitorsBook }

table Action  | label: Str              | key: Str {
  look_around | "Look around"           | "m"
  start_again | "Start again"           | "r"
  ask_warden  | "Let the warden do it"  | "p"
  next_site   | "Skip to the next site" | "n"
  open_book   | "The visitors' book"    | "b"
  help        | "How to play"           | "?"
}

const commands = Action.all.map(id => Command { id, label: id.label, keys: id.key })

var listener = shortcuts.Listener()
var shows_help = false

pub fn press(event: KeyEvent) {
  if @listener.press(event, commands) is some(chosen) and not event.repeat { perform(chosen) }
}

fn perform(chosen: Action) {
  play.notice_player()
  match chosen {
    :look_around => play.look_around()
    :start_again => play.start_again()
    :ask_warden => play.ask_warden()
    :next_site => play.next_site()
    :open_book => {
      dashboard.let_go()
      play.open_book()
    }
    :help => @shows_help = true
  }
}

pub view Toolbar() {
  live is_looking_around = play.tour.game.is_looking_around

  <nav
    class="toolbar"
    aria-label="Game"
    on.mousedown={focus.press_toolbar(event)}
    on.focusin={focus.enter_toolbar()}
  >
    <Tool does={:look_around} aria-pressed={@is_looking_around}>
      <Icon name={icons.binoculars}/>
    </Tool>
    <Tool does={:start_again}><Icon name={icons.rotate_ccw}/></Tool>
    <Tool does={:ask_warden}><Icon name={icons.key_round}/></Tool>
    <Tool does={:next_site}><Icon name={icons.skip_forward}/></Tool>
    <Tool does={:open_book}><Icon name={icons.book_open}/></Tool>
    <Tool does={:help}><Icon name={icons.info}/></Tool>
  </nav>
  <tooltips.Tooltips/>
  if play.tour.is_paused { <VisitorsBook/> }
  if @shows_help { <Help/> }
}

view Tool(does: Action, children: view(), ...button) {
  <button
    class="icon ghost"
    aria-label={does.label}
    data-tip={does.label}
    data-tip-keys={does.key.upper_ascii()}
    on.click={perform(does)}
    ...
  >
    children()
  </button>
}

view Help() {
  <dialog.Dialog
    aria-label="How to play"
    on.close={@shows_help = false}
    on.pointerdown={double_click.note_press(event)}
  >
    <div class="stack">
      // If the button had the focus, a short window would scroll down to it.
      <h2 tabindex="-1" autofocus>"How to play"</h2>
      <p>
        "Reverse until the whole caravan is inside the bunting by the flag. ← and → turn the wheel, ↓ reverses, and ↑ pulls forward. Or press anywhere on the crowd to reverse, and drag sideways to steer. While you hold Forward, a press on the crowd only steers."
      </p>
      <p>
        "The parting shows where you'd go if you held the wheel still. If anyone is wincing, that way hits something, at the middle of the rings."
      </p>
      <p>
        "While you hold Forward on its own, they look 6 meters ahead. The rest of the time, they look 15 meters behind."
      </p>
      <p>
        "Left alone, a bend keeps getting sharper. Start one with a little wheel, and then steer the other way to hold it."
      </p>
      <p>
        "The visitors' book keeps your best drive at each site, if the warden didn't help. Open it to watch one again, or to go back and beat it."
      </p>
      <shortcuts.Sheet commands={commands}/>
      <button class="primary" on.click={@shows_help = false}>"Right you are"</button>
    </div>
  </dialog.Dialog>
}
