// Drives and unfinished attempts, for tests of the game and of the page.
import ../rules/move { Move, Pedals }
import ../rules/planner
import ../rules/progress { Progress }
import ../rules/rig { Wheel }
import ./attempt { Attempt }
import ./driver { Control }
import ./game { Game }
import ./saved

// The wheel is turned while the rig is still, and then the pedal is held, if there is one.
pub data Leg { wheel: Wheel, pedal: Control?, time: Duration }

fn back(wheel: Wheel, time: Duration) -> Leg { Leg { wheel, pedal: :reverse, time } }

fn ahead(time: Duration) -> Leg { Leg { wheel: 0, pedal: :forward, time } }

pub fn pause(time: Duration) -> Leg { Leg { wheel: 0, pedal: none, time } }

const bends: List<Leg> = [back(28, 4s), back(-112, 5s), back(-294, 3s)]
const wider_bends = bends + [back(-49, 3s), back(0, 5s)]

// These three park at Buttercup Meadow.
pub const tidy = bends + [back(0, 8s)]
pub const shunt = [ahead(1s), back(0, 1s)][..] + wider_bends
pub const bump = [back(0, 8s), ahead(7300ms)][..] + wider_bends

// This parks at Sandy Bottom.
pub const through_dunes =
  [28, -28, -168, -182, -294, 98, 140, 224, 70, -28, -238].map(wheel => back(wheel, 3s))

pub fn follow(edit game: Game, legs: [Leg]) {
  for leg in legs {
    game.driver.turn_to(F64(leg.wheel))
    game.tick()
    if leg.pedal is some(pedal) { game.driver.hold(pedal) }
    for _ in 0..leg.time.ms() * 60 / 1000 { game.tick() }
    game.driver.release_all()
  }
}

pub fn driven(legs: [Leg], number: Size = 0) -> Game {
  var game = Game(number)
  follow(edit game, legs)
  game
}

pub fn saved_drive(legs: [Leg], number: Size = 0) -> Text {
  saved.text_of_entry(driven(legs, number).entry() else panic("it doesn't park"))
}

// The attempt that some moves really come to, from the start of a site.
pub fn attempt_of(take moves: List<Move>, number: Size = 0) -> Attempt {
  site = planner.plan(number)
  var progress = Progress { rig: site.start }
  for move in moves {
    progress = progress.after(site.field, move) else panic("it has parked")
  }

  Attempt { number, moves, was_helped: false, rig: progress.rig, wheel: 0, score: progress.score() }
}

// It goes back 3 meters and forward again, over and over.
pub fn shuttle(steps: Size) -> Attempt {
  attempt_of(List.filled_by(steps, step => Move {
    pedals: if step / 100 % 2 == 0 { Pedals.reverse } else { Pedals.forward },
    is_step_due: true,
  }))
}

// It reverses into what's behind it and pulls forward a step, for this many bumps and pulls.
pub fn battering(number: Size, times: Size) -> Attempt {
  site = planner.plan(number)
  var progress = Progress { rig: site.start }, moves = List<Move>()
  while progress.pulls < times {
    pedals = if progress.latest is :bump(_) { Pedals.forward } else { Pedals.reverse }
    move = Move { pedals, is_step_due: true }
    progress = progress.after(site.field, move) else panic("it has parked")
    moves.push(move)
  }

  attempt_of(moves, number)
}

test "each drive parks, and its distance counts the way forward as well as back" {
  set_time_limit(2m)
  (legs, title, pulls, bumps, distance) = each(
    (tidy, "One perfect reverse", 0, 0, "33.2 m"),
    (shunt, "Not bad, considering", 1, 0, "36.1 m"),
    (bump, "Not bad, considering", 1, 1, "58.8 m"),
  )
  game = driven(legs)
  score = game.drive.score()
  expect game.verdict()?.title == title
  expect (score.pulls, score.bumps, score.distance_text()) == (pulls, bumps, distance)
  expect game.entry()?.score == score
}
