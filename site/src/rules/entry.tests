import ./fixtures { site_with, steps, tap_at }

// The tap stops the car after 18 steps forward, and the pitch is 967 behind the start.
fn is_accepted(moves: List<Move>, pulls: Int, bumps: Int, distance: Int) -> Bool {
  Entry.checked(0, site_with([tap_at(4.5, 0.0)]), moves, Score { pulls, bumps, distance })
    is not none
}

test "an entry has to park with just the score that it claims" {
  moves = steps(30, :forward) + steps(985, :reverse)
  expect is_accepted(moves, 1, 1, 301)
  for (pulls, bumps, distance) in [
    (0, 1, 301), (1, 0, 301), (1, 2, 301), (1, 1, 300), (0, 2, 301),
  ] {
    expect not is_accepted(moves, pulls, bumps, distance)
  }
}

test "an entry has to park at its last move" {
  expect [0, 966, 967, 968].map(count => is_accepted(steps(count, :reverse), 0, 0, 290))
    == [false, false, true, false]
}

test "an entry never stands still for over two seconds, with a pedal down or not" {
  still = each(Move {}, Move { pedals: :reverse }, Move { pedals: :both, is_step_due: true })
  for (ticks, is_brief) in [(119, true), (120, false)] {
    moves = steps(500, :reverse) + List.filled(ticks, still) + steps(467, :reverse)
    expect is_accepted(moves, 0, 0, 290) == is_brief
  }
}
