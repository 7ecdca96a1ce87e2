// An entry in the visitors' book is a drive that can be played again.
import ./field { Field }
import ./move { Move }
import ./progress { Progress }
import ./score { Score }
import ./site { Site }

// A step comes at least this often, which is every two seconds.
const ticks_between_steps = 120

// Whether these moves park the rig with this score, at the last of them.
pub spec fn parks_with(score: Score, field: Field, progress: Progress, moves: [Move]) -> Bool {
  move = moves.first() else return progress.is_parked() and progress.score() == score
  next = progress.after(field, move) else return false
  parks_with(score, field, next, moves[1..])
}

// Whether they never leave it standing for two seconds, when it has stood for `still` ticks so far.
spec fn keeps_moving(field: Field, progress: Progress, still: Int, moves: [Move]) -> Bool {
  move = moves.first() else return true
  next = progress.after(field, move) else return false
  still < 120
    and keeps_moving(
      field,
      next,
      if next.steps == progress.steps { still + 1 } else { 0 },
      moves[1..],
    )
}

// Other modules can't build or change an Entry, so there's none that doesn't live up to its score.
pub type Entry {
  pub readonly number: Size,
  pub readonly site: Site,
  pub readonly moves: List<Move>,
  pub readonly score: Score,
}
  claim parks_with(@score, @site.field, Progress { rig: @site.start }, @moves)
  claim keeps_moving(@site.field, Progress { rig: @site.start }, 0, @moves)
  claim not @score.is_too_long()

// Drives the moves, and returns none unless they earn the score.
pub fn Entry.checked(number: Size, site: Site, take moves: List<Move>, score: Score) -> Entry? {
  claim if result is some(entry) {
    entry.number == number and identical(entry.site, site) and entry.score == score
  }

  if score.is_too_long() or not earns(score, site, moves) { return none }
  Entry { number, site, moves, score }
}

fn earns(score: Score, site: Site, moves: [Move]) -> Bool {
  spec start = Progress { rig: site.start }
  spec is_sound =
    parks_with(score, site.field, start, moves) and keeps_moving(site.field, start, 0, moves)
  claim result == is_sound

  var progress = Progress { rig: site.start }, still = 0
  for index, move in moves {
    invariant is_sound
      == (parks_with(score, site.field, progress, moves[index..])
        and keeps_moving(site.field, progress, still, moves[index..]))

    next = progress.after(site.field, move) else return false
    if still >= ticks_between_steps { return false }
    still = if next.steps == progress.steps { still + 1 } else { 0 }
    progress = next
  }

  progress.is_parked() and progress.score() == score
}
