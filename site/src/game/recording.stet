// The player's moves, kept to be played again, without the dithering.
import ../rules/drive { Drive }
import ../rules/move { Move }
import ../rules/progress { make_move }

// This is a little under two seconds, so that a slow frame can't stretch a stop past that.
const most_ticks_in_stop = 110

// What came of a move that left the rig where it was, from the least important to the most.
// The rig can be `stopped` by a jackknife, or by something that it has already been charged for.
type News = nothing | stopped | charged

data Beat { move: Move, news: News }

// `moves` goes as far as the latest step, and `stop` has what's kept of those since.
pub type Recording { pub readonly moves: List<Move> = [], stop: List<Beat> = [] }

pub fn Recording.new() -> Recording { Recording {} }

// Makes a move, and keeps it for as long as the drive could still go in the book.
pub fn Recording.play(edit self, edit drive: Drive, move: Move) {
  claim drive.is_parked() or (drive.curve.gear == :forward) == (move.pedals == :forward)

  (steps, bumps, latest) = (drive.steps, drive.bumps.size, drive.latest)
  make_move(edit drive, move)
  is_yet_to_start = @moves.is_empty() and @stop.is_empty() and move == Move {}
  if is_yet_to_start or latest == :parked or drive.score().is_too_long() { return }

  if drive.steps > steps {
    @moves.append(@stop.map(beat => beat.move))
    @moves.push(move)
    @stop.clear()
  } else if drive.bumps.size > bumps {
    @wait(Beat { move, news: :charged })
  } else {
    @wait(Beat { move, news: if drive.latest == latest { :nothing } else { :stopped } })
  }
}

// A long stop loses the move that will be missed least. Only one that was charged for can change
// the score, and the rig can't be touching nearly enough things to fill a stop with those.
fn Recording.wait(edit self, beat: Beat) {
  @stop.push(beat)
  if @stop.size <= most_ticks_in_stop { return }
  var least = 1
  for index in 2..@stop.size - 1 {
    if @loss_without(index) < @loss_without(least) { least = index }
  }

  _ = @stop.remove(least)
}

// That's its news first, then how far the wheel would jump, and then whether the pedals would.
fn Recording.loss_without(self, index: Size) -> (Int, Int, Bool) {
  (before, after) = (@stop[index - 1].move, @stop[index + 1].move)
  (Int(@stop[index].news), (after.wheel - before.wheel).abs(), after.pedals != before.pedals)
}
