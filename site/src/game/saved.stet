// Entries as the browser keeps them. The text may have been damaged, or written by hand.
import json { Json }
import ../rules/entry { Entry }
import ../rules/move { Move }
import ../rules/planner
import ../rules/score { Score }

data SavedEntry { pulls: Int, bumps: Int, decimeters: Int, moves: List<Int> }
SavedEntry is Json { is_saved = true }

pub fn text_of(entry: Entry) -> Text {
  Score { pulls, bumps, distance } = entry.score
  json.encode(SavedEntry {
    pulls,
    bumps,
    decimeters: distance,
    moves: entry.moves.map(Move.packed),
  })
}

// It's none unless the text has a drive that parks at this site, with the score that it claims.
pub fn entry_from(text: Str, number: Size) -> Entry? {
  saved = try json.try_decode<SavedEntry>(text)
  var moves = List<Move>()
  for packed in saved.moves { moves.push(try Move.unpacked(packed)) }
  score = Score { pulls: saved.pulls, bumps: saved.bumps, distance: saved.decimeters }
  Entry.checked(number, planner.plan(number), moves, score)
}
