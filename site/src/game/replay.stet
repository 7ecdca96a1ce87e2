// Plays an entry's moves again, from the start of its site.
import ../rules/drive { Drive }
import ../rules/entry { Entry, parks_with }
import ../rules/move { Move }
import ../rules/progress { Progress, make_move }
import ./pilot { ticks_to_get_ready }

pub type Replay { pub readonly entry: Entry, pub readonly ticks: Size = 0 }

pub fn Replay.new(take entry: Entry) -> Replay { Replay { entry } }

// Either it has parked with the entry's score, or the rest of the moves will do that.
pub spec fn is_faithful(replay: Replay, drive: Drive) -> Bool {
  (score, moves) = (replay.entry.score, replay.entry.moves)
  if drive.is_parked() { return drive.score() == score }
  taken = max(replay.ticks - ticks_to_get_ready, 0)
  taken < moves.size and parks_with(score, drive.site.field, Progress.of(drive), moves[taken..])
}

pub fn Replay.latest_move(self) -> Move {
  @entry.moves.get(@ticks - ticks_to_get_ready - 1) else Move {}
}

pub fn Replay.tick(edit self, edit drive: Drive) {
  claim if is_faithful(old self, old drive) { is_faithful(self, drive) }
  claim drive.is_parked() or (drive.curve.gear == :forward) == (@latest_move().pedals == :forward)

  @ticks += 1
  make_move(edit drive, @latest_move())
}
