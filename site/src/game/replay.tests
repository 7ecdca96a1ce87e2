import ./drives { bump, driven, pause, tidy }
import ./game { Game }

fn replay_of(game: Game) -> Game { Game.replaying(game.entry() else panic("it has no entry")) }

test "a replay waits three seconds, however long the player did, and then goes as fast" {
  set_time_limit(2m)
  original = driven([pause(20s)][..] + tidy)
  var game = replay_of(original)
  for _ in 0..180 {
    game.tick()
    expect game.drive.steps == 0 and game.drive.wheel == 0 and not game.is_lit(:reverse)
  }

  for _ in 0..4 * 60 { game.tick() }
  expect game.drive.wheel == 28 and game.is_lit(:reverse) and game.hint() == :replay
  expect game.drive.steps == 227
}

test "a replay winces, bumps, pulls away within two seconds, and ends as the drive did" {
  set_time_limit(2m)
  original = driven(bump[..1] + [pause(30s)] + bump[1..])
  var game = replay_of(original)
  while game.drive.bumps.is_empty() {
    expect game.alarm is not none and not game.is_lit(:forward)
    game.tick()
  }

  var ticks = 0
  while game.drive.pulls == 0 {
    game.tick()
    ticks += 1
    expect (game.alarm is none) == game.is_lit(:forward)
  }

  expect ticks <= 120 and game.is_lit(:forward) and not game.is_lit(:reverse)
  while not game.drive.is_parked() { game.tick() }
  expect game.drive == original.drive and game.trail == original.trail
  expect game.verdict() == original.verdict() and game.entry() is none
}
