// The visitors' book, lying open.
import fields
import extra/data_table
import widgets/dialog
import ../game/campsites { campsite_for }
import ../game/verdict { verdict_on }
import ../rules/score { Score }
import ./double_click
import ./play
import ./shelf

data Line { number: Size, site: Text, best: Score? }
Line is fields.Fields

const columns = [
  data_table.column("site", "Site", sortable: false),
  data_table.column("entry", "Your best", sortable: false, has_data: false),
  data_table.actions_column("Drive or watch", width: 150),
]

pub view VisitorsBook() {
  live present = play.tour.game.number
  live lines = shelf.book.rows(@present).map(row => Line {
    number: row.number,
    site: "{row.number + 1}. {campsite_for(row.number).title}",
    best: row.best,
  })

  live table = data_table.table(@lines, line => line.site, columns)

  <dialog.Dialog
    class="book"
    aria-label="The visitors' book"
    on.close={play.close_book()}
    on.pointerdown={double_click.note_press(event)}
  >
    <header>
      <h2 tabindex="-1" autofocus>"The visitors' book"</h2>
      <BookButton on.choose={play.close_book()}>"Close"</BookButton>
    </header>
    if not shelf.is_saving {
      <p class="unsaved" role="status">
        "Your new entries aren't being saved, so they'll only last until you leave this page."
      </p>
    }
    <data_table.Table table={@table} label="Sites" cards={false}>
      // All the rows are drawn, since the table's own long list cuts each to one line.
      view body() {
        for index, line in @lines key line.number {
          row = @table.row_at(index) else continue
          <data_table.TableRow table={@table} index={index} row={row} cell={Cell}/>
        }
      }
    </data_table.Table>
  </dialog.Dialog>
}

view Cell(line: Line, field: Text) {
  match field {
    "site" => <b id="site-{line.number}">{line.site}</b>
    "entry" => <Best best={line.best}/>
    else => <Choices line={line}/>
  }
}

view Best(best: Score?) {
  if best is some(score) {
    (pulls, bumps) =
      (score.pulls.with_noun("pull", "pulls"), score.bumps.with_noun("bump", "bumps"))
    <p class="handwritten">{verdict_on(:player, score.slips()).title}</p>
    <p>"{pulls}, {bumps}, {score.distance_text()}"</p>
  } else {
    <p class="blank">"Not yet"</p>
  }
}

view Choices(line: Line) {
  <div class="choices">
    if line.best is not none {
      <BookButton aria-describedby="site-{line.number}" on.choose={play.watch(line.number)}>
        "Watch"
      </BookButton>
    }
    <BookButton aria-describedby="site-{line.number}" on.choose={play.go_to(line.number)}>
      "Drive"
    </BookButton>
  </div>
}

// It takes no focus from a pointer, or a press that slid off it would leave it ready for Space.
view BookButton(on.choose, children: view(), ...button) {
  fn click(event: PointerEvent) {
    double_click.note_click_in_book(event)
    on.choose()
  }

  <button on.mousedown={event.prevent_default()} on.click={click(event)} ...>children()</button>
}
