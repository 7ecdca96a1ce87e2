import random
import ./driver { Control }
import ./drives { Leg, attempt_of, bump, driven, follow, pause, shuttle, tidy }
import ./game { Game }
import ./playing { hold, pass }
import ./tour { Tour }

fn attempt_in(game: Game) -> Attempt { game.attempt() else panic("there's nothing to keep") }

fn come_back(game: Game) -> Game { Game.restored(attempt_in(game)) else panic("it was refused") }

fn come_back_to(tour: Tour) -> Tour {
  Tour.restored(attempt_in(tour.game)) else panic("it was refused")
}

test "a bump comes back with its wince, and leaning on it costs no other" {
  var tour = Tour()
  hold(edit tour, :reverse, 8)
  left = copy tour.game
  tour = come_back_to(tour)
  expect tour.game.drive == left.drive and tour.game.drive.score().distance_text() == "12.8 m"
  [barbecue] = tour.game.drive.knocked() else panic("one thing was hit")
  expect barbecue.thing == :barbecue and tour.game.alarm?.at == barbecue.at.to_f32()

  hold(edit tour, :reverse, 1)
  expect tour.game.drive == left.drive and tour.game.hint() == :bumped
}

test "a pull that's carried on after coming back counts once" {
  var tour = Tour()
  hold(edit tour, :forward, 1)
  tour = come_back_to(tour)
  hold(edit tour, :forward, 1)
  expect tour.game.drive.pulls == 1

  hold(edit tour, :reverse, 1)
  tour = come_back_to(come_back_to(tour))
  hold(edit tour, :forward, 1)
  expect tour.game.drive.pulls == 2 and tour.game.drive.score().distance_text() == "5.8 m"
}

test "a drive that was left before its last straight parks as usual, and can go in the book" {
  set_time_limit(2m)
  (legs, title, slips, distance) =
    each((tidy, "One perfect reverse", 0, "33.2 m"), (bump, "Not bad, considering", 1, "58.8 m"))
  left = driven(legs[..legs.size - 1] + [Leg { ..pause(30s), wheel: legs[legs.size - 2].wheel }])
  var game = come_back(left)
  expect game.drive == left.drive and game.trail == left.trail

  follow(edit game, legs[legs.size - 1..])
  score = game.drive.score()
  expect game.verdict()?.title == title and game.attempt() is none
  expect (score.pulls, score.bumps, score.distance_text()) == (slips, slips, distance)

  var replay = Game.replaying(game.entry() else panic("it's the player's own work"))
  while not replay.drive.is_parked() { replay.tick() }
  expect replay.trail == game.trail
}

test "the rig waits, and the hint says so, until the player steers or presses a pedal" {
  var tour = Tour()
  tour.hold(:key("ArrowLeft"), :left)
  tour.hold(:key("ArrowDown"), :reverse)
  pass(edit tour, 1)
  left = copy tour.game
  tour = come_back_to(tour)
  tour.look_around()
  tour.pause()
  tour.resume()
  tour.take_wheel()
  pass(edit tour, 30)
  expect tour.game.drive == left.drive and not tour.game.is_lit(:reverse)
  expect tour.game.hint() == :back and tour.game.pilot is :player(_)

  if each(none, Control.left, Control.forward) is some(control) {
    hold(edit tour, control, 0)
  } else {
    tour.turn_by(5.0)
  }

  expect tour.game.hint() == :start
}

test "nothing is kept of the wheel alone, the warden alone or a replay" {
  set_time_limit(2m)
  var tour = Tour()
  match each(0..3) {
    0 => hold(edit tour, :left, 1)
    1 => tour.ask_warden()
    else => tour.watch(driven(tidy).entry() else panic("it parks"))
  }

  pass(edit tour, 6)
  expect tour.game.attempt() is none
  hold(edit tour, :right, 1)
  expect tour.game.attempt() is none
  hold(edit tour, :reverse, 1)
  expect tour.game.attempt() is not none
}

test "the warden's part comes back too, and it's still a joint effort" {
  set_time_limit(2m)
  var tour = Tour()
  tour.ask_warden()
  pass(edit tour, 19)
  hold(edit tour, :reverse, 1)
  left = copy tour.game
  tour = come_back_to(come_back_to(tour))
  expect tour.game.drive == left.drive and tour.game.trail == left.trail
  hold(edit tour, :reverse, 3)
  expect tour.game.verdict()?.title == "A joint effort" and tour.game.entry() is none
}

test "the warden's part is kept as the same moves before a reload and after one" {
  var tour = Tour()
  tour.ask_warden()
  pass(edit tour, 5)
  hold(edit tour, :right, 1)
  expect tour.game.attempt() is none

  hold(edit tour, :reverse, 1)
  attempt = attempt_in(tour.game)
  expect attempt.moves[..120].map(move => move.wheel) == tour.game.drive.site.perfect_reverse[..120]
  expect attempt.was_helped and attempt_in(come_back(tour.game)) == attempt
}

test "however the player drives, and whenever they leave, it comes back as it was" {
  set_time_limit(4m)
  number = each(0..6)
  var rng = random.new(number), game = Game(number)
  follow(edit game, tidy[..1])
  for _ in 0..20 {
    game.driver.turn_to(F64(rng.between(-540, 540)))
    for control in Control.all {
      if rng.chance(if control == :reverse { 0.7 } else { 0.3 }) { game.driver.hold(control) }
    }

    for _ in 0..rng.below(200) { game.tick() }
    back = come_back(game)
    game.driver.release_all()
    game.tick()
    expect back.drive == game.drive and back.trail == game.trail
    expect back.alarm?.at == game.alarm?.at and back.driver.pedals() == :neither
    if rng.chance(0.5) { game = back }
  }
}

test "an attempt is refused unless its moves end as it says, short of the pitch" {
  set_time_limit(2m)
  attempt = attempt_in(driven(bump[..2]))
  parked = driven(tidy)
  for wrong in [
    Attempt { ..attempt, number: 6 },
    Attempt { ..attempt, moves: attempt.moves[..attempt.moves.size - 1] },
    Attempt { ..attempt, rig: Rig { ..attempt.rig, fold: 0.1 } },
    Attempt { ..attempt, score: Score { ..attempt.score, bumps: 0 } },
    attempt_of([]),
    attempt_of((parked.entry() else panic("it parks")).moves),
  ] {
    expect Game.restored(wrong) is none
  }
}

test "an attempt is kept up to 1,200.0 m, and no further" {
  set_time_limit(2m)
  var game = Game.restored(shuttle(40_001)) else panic("it was refused")
  expect attempt_in(game).score == Score { pulls: 200, bumps: 0, distance: 12_000 }
  game.driver.hold(:reverse)
  while game.drive.steps == 40_001 { game.tick() }
  expect game.attempt() is none and Game.restored(shuttle(40_002)) is none
}
