// The player's moves, kept to be played again, without the dithering.
import ../rules/drive { Drive }
import ../rules/move { Move }
import ../rules/progress { Progress, make_move }

// This is a little under two seconds, so that a slow frame can't stretch a stop past that.
const most_ticks_in_stop = 110

// What came of a move that left the rig where it was, from the least important to the most.
// The rig can be `stopped` by a jackknife, or by something that it has already been charged for.
type News = nothing | stopped | charged

data Beat { move: Move, news: News }

// `moves` goes as far as the latest step, and `stop` has what's kept of those since. It
// `has_seen_step` once it has noted one itself, so the moves that it began with don't count.
pub type Recording {
  pub readonly moves: List<Move>,
  pub readonly has_seen_step: Bool = false,
  stop: List<Beat> = [],
}

// `moves` are any that were made before the player had the wheel.
pub fn Recording.new(take moves: List<Move> = []) -> Recording { Recording { moves } }

pub fn Recording.moves_until_now(self) -> List<Move> { @moves + @stop.map(beat => beat.move) }

pub fn Recording.play(edit self, edit drive: Drive, move: Move) {
  claim drive.is_parked() or (drive.curve.gear == :forward) == (move.pedals == :forward)

  before = Progress.of(drive)
  make_move(edit drive, move)
  @note(move, before, Progress.of(drive))
}

// Keeps a move that has been made, for as long as the drive could still go in the book.
pub fn Recording.note(edit self, move: Move, before: Progress, after: Progress) {
  is_yet_to_start = not @has_seen_step and @stop.is_empty() and move == Move {}
  if is_yet_to_start or before.is_parked() or after.score().is_too_long() { return }

  if after.steps > before.steps {
    @moves.append(@stop.map(beat => beat.move))
    @moves.push(move)
    @stop.clear()
    @has_seen_step = true
  } else if after.bumps.size > before.bumps.size {
    @wait(Beat { move, news: :charged })
  } else {
    @wait(Beat { move, news: if after.latest == before.latest { :nothing } else { :stopped } })
  }
}

// A long stop loses the move that will be missed least. Only one that was charged for can change
// the score, and the rig can't be touching nearly enough things to fill a stop with those.
fn Recording.wait(edit self, beat: Beat) {
  @stop.push(beat)
  if @stop.size <= most_ticks_in_stop { return }
  var least = 1
  for index in 2..@stop.size - 1 {
    if @loss_without(index) < @loss_without(least) { least = index }
  }

  _ = @stop.remove(least)
}

// That's its news first, then how far the wheel would jump, and then whether the pedals would.
fn Recording.loss_without(self, index: Size) -> (Int, Int, Bool) {
  (before, after) = (@stop[index - 1].move, @stop[index + 1].move)
  (Int(@stop[index].news), (after.wheel - before.wheel).abs(), after.pedals != before.pedals)
}
