// An unfinished attempt, which is kept so that the player can come back to it.
import ../rules/move { Move }
import ../rules/rig { Rig, Wheel }
import ../rules/score { Score }

// `moves` go from the start of the site, and should end at `rig` with `score`.
pub data Attempt {
  number: Size,
  moves: List<Move>,
  was_helped: Bool,
  rig: Rig,
  wheel: Wheel,
  score: Score,
}
