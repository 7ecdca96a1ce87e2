fn pass(edit tour: Tour, seconds: Int) {
  for _ in 0..seconds * 60 { tour.tick() }
}

test "left alone, the warden parks perfectly at one campsite after another" {
  set_time_limit(4m)
  var tour = Tour()
  pass(edit tour, 13)
  expect tour.game.warden is none
  for number in 0..7 {
    while not tour.game.drive.is_parked() { tour.tick() }
    expect (tour.game.number, tour.game.drive.pulls, tour.game.drive.bumps.size) == (number, 0, 0)
    pass(edit tour, 12)
  }
}

test "the warden never takes over from a player" {
  var tour = Tour()
  tour.hold(:left)
  tour.release(:left)
  pass(edit tour, 60)
  expect tour.game.drive.rig == tour.game.drive.site.start
}

test "a player takes over from the warden with the wheel where he left it" {
  var tour = Tour()
  tour.ask_warden()
  pass(edit tour, 9)
  before = copy tour.game.drive
  tour.hold(:reverse)
  tour.release(:reverse)
  pass(edit tour, 5)
  expect tour.game.drive == before and before.wheel != 0
}
