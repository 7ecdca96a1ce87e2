import ../rules/field { Hazard }
import ../rules/fixtures { site_with, steps, tap_at }
import ../rules/move { Move }
import ./driver { Control }
import ./drives { bump, driven, follow, shunt, tidy }

// A straight drive of 29 meters, made longer by pulling forward and back. With a bump, the first
// pull ends at a tap.
fn drive_of(score: Score, number: Size = 0) -> Entry? {
  ahead = (score.distance * 10 / 3 - 967 + 1) / 2
  var moves = List<Move>(), hazards = List<Hazard>()
  if score.bumps == 1 { hazards.push(tap_at(3.96 + F64(ahead) * 0.03, 0.0)) }
  for pull in 0..score.pulls {
    length = (ahead + pull) / score.pulls
    moves += steps(length + score.bumps, :forward) + steps(length, :reverse)
  }

  Entry.checked(number, site_with(hazards), moves + steps(967, :reverse), score)
}

fn entry_of(pulls: Int, bumps: Int, distance: Int, number: Size = 0) -> Entry {
  drive_of(Score { pulls, bumps, distance }, number) else panic("it doesn't earn that score")
}

test "fewer slips are better, then fewer bumps, then a shorter distance, and a tie isn't" {
  var book = Book()
  expect book.offer(entry_of(1, 1, 588))
  expect book.offer(entry_of(2, 0, 630))
  expect not book.offer(entry_of(3, 0, 400))
  expect not book.offer(entry_of(2, 0, 630))
  expect book.best_at(0) == Score { pulls: 2, bumps: 0, distance: 630 }
  expect book.offer(entry_of(2, 0, 629))
  expect book.best_at(0) == Score { pulls: 2, bumps: 0, distance: 629 }
}

test "there's a row for the first six sites, each with an entry, and the present one, in order" {
  var book = Book()
  expect book.rows(3).map(row => row.number) == [0, 1, 2, 3, 4, 5]
  expect book.offer(entry_of(1, 0, 400, number: 12)) and book.offer(entry_of(0, 0, 290, number: 0))
  expect book.offer(entry_of(2, 0, 500, number: 6))
  expect book.rows(9).map(row => (row.number, row.best?.distance else 0))
    == [(0, 290), (1, 0), (2, 0), (3, 0), (4, 0), (5, 0), (6, 500), (9, 0), (12, 400)]
}

test "only a better drive is a new best" {
  set_time_limit(2m)
  var book = Book()
  expect book.sign(driven(shunt))
  expect not book.sign(driven(bump)) and book.best_at(0)?.distance == 361
  expect book.sign(driven(tidy))
  expect not book.sign(driven(tidy)) and book.best_at(0)?.distance == 332
}

test "a drive isn't entered before it parks, or if the warden has moved the rig at all" {
  set_time_limit(2m)
  (ticks, takes_over) = each((180, true), (181, true), (1400, false))
  var book = Book(), game = Game(0)
  game.hand_to_warden()
  for _ in 0..ticks { game.tick() }
  expect not book.sign(game)
  if takes_over { game.dismiss_warden() }
  follow(edit game, tidy)
  expect game.drive.is_parked() and book.sign(game) == (ticks == 180)
}

test "a drive of 1,200.0 meters is entered, and one of 1,200.3 isn't" {
  set_time_limit(10m)
  (ahead, distance, is_entered) = each((19_517, "1,200.0 m", true), (19_521, "1,200.3 m", false))
  var book = Book(), game = Game.at(site_with([]))
  for pull in 0..10 {
    for pedal in [Control.forward, :reverse] {
      goal = game.drive.steps + (ahead + pull) / 10
      game.driver.hold(pedal)
      while game.drive.steps < goal { game.tick() }
      game.driver.release(pedal)
    }
  }

  game.driver.hold(:reverse)
  while not game.drive.is_parked() { game.tick() }
  expect game.drive.score().distance_text() == distance
  expect book.sign(game) == is_entered and game.drive.score().is_too_long() != is_entered
}
