import ./drives { driven, shunt }
import ./playing { pass }

test "left alone, the warden parks perfectly at one campsite after another" {
  set_time_limit(4m)
  var tour = Tour()
  pass(edit tour, 13)
  expect tour.game.pilot is :player(_)
  for number in 0..7 {
    while not tour.game.drive.is_parked() { tour.tick() }
    expect (tour.game.number, tour.game.drive.pulls, tour.game.drive.bumps.size) == (number, 0, 0)
    pass(edit tour, 12)
  }
}

test "the warden never takes over from a player" {
  var tour = Tour()
  tour.hold(:key("ArrowLeft"), :left)
  tour.release(:key("ArrowLeft"))
  pass(edit tour, 60)
  expect tour.game.drive.rig == tour.game.drive.site.start
}

test "a player takes over from the warden with the wheel where he left it" {
  var tour = Tour()
  tour.ask_warden()
  pass(edit tour, 9)
  before = copy tour.game.drive
  tour.hold(:pointer(1), :reverse)
  tour.release(:pointer(1))
  pass(edit tour, 5)
  expect tour.game.drive == before and before.wheel != 0
}

test "left and right together leave the wheel alone, until one is let go" {
  var tour = Tour()
  tour.hold(:key("ArrowLeft"), :left)
  tour.hold(:key("ArrowRight"), :right)
  pass(edit tour, 1)
  expect tour.game.drive.wheel == 0

  tour.release(:key("ArrowLeft"))
  pass(edit tour, 2)
  expect tour.game.drive.wheel == 540
}

test "a key that was down before a fresh start or a visit to another window holds nothing after it" {
  var tour = Tour()
  tour.hold(:key("KeyS"), :reverse)
  if each(false, true) { tour.go_to(0) } else { tour.release_all() }
  tour.hold(:pointer(1), :reverse)
  expect tour.game.driver.pedal() == :reverse
  tour.release(:pointer(1))
  expect tour.game.driver.pedal() is none
}

test "a pause stops the game whoever is driving, lets go of the controls, and ignores them" {
  var tour = Tour()
  if each(false, true) { tour.ask_warden() } else { tour.hold(:key("KeyS"), :reverse) }
  pass(edit tour, 4)
  tour.pause()
  before = copy tour.game
  tour.hold(:key("KeyW"), :forward)
  tour.turn_by(90.0)
  tour.take_wheel()
  pass(edit tour, 5)
  expect (tour.game.drive, tour.game.time) == (before.drive, before.time)
  expect tour.game.driver.pedals() == :neither and tour.game.driver.wheel() == 0

  tour.resume()
  pass(edit tour, 1)
  expect tour.game.drive.steps
    == before.drive.steps + (if before.pilot is :warden(_) { 60 } else { 0 })
}

fn watching_shunt() -> Tour {
  var tour = Tour()
  tour.watch(driven(shunt).entry() else panic("it parks"))
  tour
}

test "until a replay parks, any control starts its site afresh" {
  set_time_limit(2m)
  var tour = watching_shunt()
  pass(edit tour, each(1, 10))
  match each(0..4) {
    0 => tour.hold(:key("ArrowLeft"), :left)
    1 => tour.hold(:crowd(1), :reverse)
    2 => tour.turn_by(5.0)
    else => tour.take_wheel()
  }

  tour.release_all()
  pass(edit tour, 20)
  expect tour.game.pilot is :player(_)
  expect tour.game.drive.rig == tour.game.drive.site.start and tour.game.drive.pulls == 0
}

test "a replay goes on after a pause or a look around, and stays parked whatever is pressed" {
  set_time_limit(2m)
  var tour = watching_shunt()
  pass(edit tour, 10)
  tour.pause()
  tour.hold(:key("ArrowLeft"), :left)
  tour.resume()
  tour.look_around()
  pass(edit tour, 20)
  tour.hold(:key("ArrowUp"), :forward)
  pass(edit tour, 20)
  expect tour.game.drive.is_parked() and tour.game.drive.score().distance == 361
  expect tour.game.entry() is none
}
