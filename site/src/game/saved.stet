// Entries and the unfinished attempt, as the browser keeps them. The text may have been damaged, or
// written by hand.
import crc
import json { Json }
import ../rules/entry { Entry }
import ../rules/geometry { point }
import ../rules/move { Move }
import ../rules/planner
import ../rules/rig { Rig, Wheel }
import ../rules/score { Score }
import ./attempt { Attempt }

data SavedEntry { pulls: Int, bumps: Int, decimeters: Int, moves: List<Int> }
SavedEntry is Json { is_saved = true }

pub fn text_of_entry(entry: Entry) -> Text {
  Score { pulls, bumps, distance } = entry.score
  json.encode(SavedEntry {
    pulls,
    bumps,
    decimeters: distance,
    moves: entry.moves.map(Move.packed),
  })
}

// It's none unless the text has a drive that parks at this site, with the score that it claims.
pub fn entry_from(text: Str, number: Size) -> Entry? {
  saved = try json.try_decode<SavedEntry>(text)
  score = Score { pulls: saved.pulls, bumps: saved.bumps, distance: saved.decimeters }
  Entry.checked(number, planner.plan(number), try moves_from(saved.moves), score)
}

fn moves_from(numbers: [Int]) -> List<Move>? {
  var moves = List<Move>()
  for packed in numbers { moves.push(try Move.unpacked(packed)) }
  moves
}

data SavedAttempt {
  site: Size,
  was_helped: Bool,
  x: F64,
  y: F64,
  heading: F64,
  fold: F64,
  wheel: Wheel,
  pulls: Int,
  bumps: Int,
  decimeters: Int,
  moves: List<Int>,
}

SavedAttempt is Json { is_saved = true }

// The text starts with a checksum, since its moves can't show damage to the wheel or `was_helped`.
pub fn text_of_attempt(attempt: Attempt) -> Text {
  Rig { axle, heading, fold } = attempt.rig
  Score { pulls, bumps, distance } = attempt.score
  body = json.encode(SavedAttempt {
    site: attempt.number,
    was_helped: attempt.was_helped,
    x: axle.x,
    y: axle.y,
    heading,
    fold,
    wheel: attempt.wheel,
    pulls,
    bumps,
    decimeters: distance,
    moves: attempt.moves.map(Move.packed),
  })

  "{crc.crc32(0, body)} {body}"
}

pub fn attempt_from(text: Str) -> Attempt? {
  (checksum, some(body)) = text.cut(' ') else return none
  if checksum != "{crc.crc32(0, body)}" { return none }
  saved = try json.try_decode<SavedAttempt>(body)
  Attempt {
    number: saved.site,
    moves: try moves_from(saved.moves),
    was_helped: saved.was_helped,
    rig: Rig { axle: point(saved.x, saved.y), heading: saved.heading, fold: saved.fold },
    wheel: saved.wheel,
    score: Score { pulls: saved.pulls, bumps: saved.bumps, distance: saved.decimeters },
  }
}
