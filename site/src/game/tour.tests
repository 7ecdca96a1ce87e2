fn pass(edit tour: Tour, seconds: Int) {
  for _ in 0..seconds * 60 { tour.tick() }
}

test "left alone, the warden parks perfectly at one campsite after another" {
  set_time_limit(4m)
  var tour = Tour()
  pass(edit tour, 13)
  expect tour.game.warden is none
  for number in 0..7 {
    while not tour.game.drive.is_parked() { tour.tick() }
    expect (tour.game.number, tour.game.drive.pulls, tour.game.drive.bumps.size) == (number, 0, 0)
    pass(edit tour, 12)
  }
}

test "the warden never takes over from a player" {
  var tour = Tour()
  tour.hold(:key("ArrowLeft"), :left)
  tour.release(:key("ArrowLeft"))
  pass(edit tour, 60)
  expect tour.game.drive.rig == tour.game.drive.site.start
}

test "a player takes over from the warden with the wheel where he left it" {
  var tour = Tour()
  tour.ask_warden()
  pass(edit tour, 9)
  before = copy tour.game.drive
  tour.hold(:pointer(1), :reverse)
  tour.release(:pointer(1))
  pass(edit tour, 5)
  expect tour.game.drive == before and before.wheel != 0
}

test "a key that was down before a fresh start or a visit to another window holds nothing after it" {
  var tour = Tour()
  tour.hold(:key("KeyS"), :reverse)
  if each(false, true) { tour.go_to(0) } else { tour.release_all() }
  tour.hold(:pointer(1), :reverse)
  expect tour.game.driver.pedal() == :reverse
  tour.release(:pointer(1))
  expect tour.game.driver.pedal() is none
}

test "a pause stops the game whoever is driving, lets go of the controls, and ignores them" {
  var tour = Tour()
  if each(false, true) { tour.ask_warden() } else { tour.hold(:key("KeyS"), :reverse) }
  pass(edit tour, 4)
  tour.pause()
  before = copy tour.game
  tour.hold(:key("KeyW"), :forward)
  tour.turn_by(90.0)
  tour.take_wheel()
  pass(edit tour, 5)
  expect (tour.game.drive, tour.game.time) == (before.drive, before.time)
  expect tour.game.driver.pedals() == :neither and tour.game.driver.wheel() == 0

  tour.resume()
  pass(edit tour, 1)
  expect tour.game.drive.steps == before.drive.steps + (if before.warden is none { 0 } else { 60 })
}
