import random
import ../rules/fixtures { boxed_in_site, site_with }
import ../rules/move { Pedals }
import ../rules/progress { Progress }

fn pressing(pedals: Pedals, wheel: Int = 0) -> Move { Move { wheel, pedals, is_step_due: true } }

fn play_for(edit recording: Recording, edit drive: Drive, move: Move, ticks: Int) {
  for _ in 0..ticks { recording.play(edit drive, move) }
}

test "the wait before the first touch is left out, and a short stop is kept as it was" {
  var recording = Recording(), drive = Drive(site_with([]))
  moves = [Move { wheel: 5 }, pressing(:reverse)][..]
    + List.filled(100, Move {})
    + [pressing(:both), pressing(:forward)]
  play_for(edit recording, edit drive, Move {}, 500)
  for move in moves { recording.play(edit drive, move) }
  expect recording.moves == moves
}

test "a long stop keeps its turn of the wheel, and the first press of the next pedal" {
  var recording = Recording(), drive = Drive(site_with([]))
  recording.play(edit drive, pressing(:reverse))
  play_for(edit recording, edit drive, Move {}, 900)
  for wheel in 1..=60 { recording.play(edit drive, Move { wheel }) }
  play_for(edit recording, edit drive, Move { wheel: 60 }, 900)
  play_for(edit recording, edit drive, Move { wheel: 60, pedals: :forward }, 7)
  recording.play(edit drive, pressing(:forward, wheel: 60))

  expect recording.moves.size == 112
  expect Set.of(recording.moves.map(move => move.wheel)).size == 61
  expect recording.moves.count(move => move.pedals == :forward) == 8
}

test "a long stop keeps its jackknife" {
  var recording = Recording(), drive = Drive(site_with([]))
  while drive.steps < 20 { recording.play(edit drive, pressing(:reverse, wheel: 540)) }
  while drive.latest != :jackknife {
    play_for(edit recording, edit drive, Move { wheel: 540, pedals: :reverse }, 3)
    recording.play(edit drive, pressing(:reverse, wheel: 540))
  }

  play_for(edit recording, edit drive, Move { wheel: 540 }, 500)
  recording.play(edit drive, pressing(:forward, wheel: 540))

  var again = Drive(drive.site), has_jackknifed = false
  for move in recording.moves {
    make_move(edit again, move)
    if again.latest == :jackknife { has_jackknifed = true }
  }

  expect has_jackknifed
}

// At this site there are bumps in the middle of long and busy stops.
test "however the player fidgets, the recording goes the same way, with no stop over 2 seconds" {
  set_time_limit(4m)
  site = boxed_in_site()
  var rng = random.new(each(0..8)), recording = Recording(), drive = Drive(site)
  var path = List<Progress>()
  for _ in 0..60 {
    (pedals, is_fidgeting) = (Pedals.all[rng.below(4)], rng.chance(0.5))
    var wheel = rng.between(-540, 540)
    for _ in 0..rng.below(if pedals == :reverse { 15 } else { 200 }) {
      if is_fidgeting { wheel = rng.between(-540, 540) }
      steps = drive.steps
      recording.play(edit drive, Move { wheel, pedals, is_step_due: rng.chance(0.7) })
      if drive.steps > steps { path.push(Progress.of(drive)) }
    }
  }

  var again = Drive(site), path_again = List<Progress>(), still = 0
  for move in recording.moves {
    steps = again.steps
    make_move(edit again, move)
    still = if again.steps > steps { 0 } else { still + 1 }
    expect still < 120
    if still == 0 { path_again.push(Progress.of(again)) }
  }

  expect path_again == path and again.bumps.size > 2
}
