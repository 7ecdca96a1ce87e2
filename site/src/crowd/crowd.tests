import ../game/alarm { Alarm }
import ../game/driver { Control }
import ../rules/field { bounds }
import ../rules/fixtures { site_along_hedge, site_from, site_with, tent_at }
import ../rules/geometry { Rectangle, point }
import ../rules/rig { Rig }

// The crowd gets ten frames a second, which is the least that the page gives it.
fn play(edit game: Game, edit crowd: Crowd, frames: Int) {
  for _ in 0..frames {
    for _ in 0..6 { game.tick() }
    crowd.watch(game, 0.1)
  }
}

fn count_near(crowd: Crowd, rig: Rig, meters: F64) -> Int {
  (car, caravan) = (rig.car(), rig.caravan())
  crowd.people.items().count(person => {
    at = person.at.to_f64()
    min(car.distance_to(at), caravan.distance_to(at)) <= meters
  })
}

fn count_on(crowd: Crowd, ground: Rectangle) -> Int {
  crowd.people.items().count(person => ground.distance_to(person.at.to_f64()) == 0.0)
}

test "thirty thousand people stand inside the hedge, and off the tents" {
  game = Game(each(0, 5))
  crowd = Crowd(game)
  tents = game.drive.site.field.hazards.filter(hazard => hazard.thing == :tent)
  expect crowd.people.size == 30_000
  for person in crowd.people.items() {
    expect bounds.distance_to(person.at.to_f64()) == 0.0
    expect tents.all(tent => (tent.at - person.at.to_f64()).length() > 1.5)
  }
}

test "the parting opens along the whole curve, and closes again when the wheel swings it away" {
  var game = Game(0), crowd = Crowd(game)
  degrees = each(-200.0, -60.0, 40.0, 120.0)
  game.driver.turn_to(degrees)
  play(edit game, edit crowd, 15)
  curve = copy game.drive.curve
  for index in 0..curve.rigs.size - 50 by 10 {
    expect count_near(crowd, curve.rigs[index], 0.0) == 0
  }

  game.driver.turn_to(-degrees)
  play(edit game, edit crowd, 3)
  expect crowd.people.items().count(person => person.hurry > 0.7) > 50
  play(edit game, edit crowd, 15)
  expect count_near(crowd, curve.rigs[curve.rigs.size - 50], 0.0) > 5
}

test "the parting opens ahead while Forward is held, and behind again when it's let go" {
  var game = Game(0), crowd = Crowd(game)
  play(edit game, edit crowd, 15)
  behind = game.drive.curve.rigs[300].caravan()
  car = game.drive.rig.car()
  ahead = Rectangle { ..car, center: car.place(6.0, 0.0) }
  expect count_on(crowd, ahead) > 5 and count_on(crowd, behind) == 0

  game.driver.hold(:forward)
  play(edit game, edit crowd, 10)
  expect count_on(crowd, ahead) == 0 and count_on(crowd, behind) > 5
  game.driver.release(:forward)
  play(edit game, edit crowd, 10)
  expect count_on(crowd, ahead) > 5 and count_on(crowd, behind) == 0
}

test "however quickly the pedals change, everyone steps clear in time" {
  set_time_limit(4m)
  var rng = random.new(each(0..4))
  var game = Game(rng.below(6)), crowd = Crowd(game)
  for _ in 0..150 {
    game.driver.turn_by(F64(rng.between(-100, 100)))
    game.driver.release_all()
    game.driver.hold(if rng.chance(0.6) { :forward } else { :reverse })
    ticks = rng.between(1, 6)
    for _ in 0..ticks { game.tick() }
    crowd.watch(game, F32(ticks) / 60)
    expect count_near(crowd, game.drive.rig, 0.4) == 0
  }

  expect game.drive.pulls > 10
}

// After each frame, everyone has to be clear of the rig. Once a wince is a fifth of a second old,
// it has to show on some faces near its middle.
fn drive_watchfully(edit game: Game, edit crowd: Crowd, pedal: Control, degrees: F64, frames: Int) {
  game.driver.release_all()
  game.driver.hold(pedal)
  game.driver.turn_to(degrees)
  for _ in 0..frames {
    play(edit game, edit crowd, 1)
    expect count_near(crowd, game.drive.rig, 0.4) == 0
    if game.alarm is some(alarm) and alarm.age >= 0.2 {
      expect crowd.people.items()
          .count(person => person.wince == 1 and (person.at - alarm.at).length() < 3.5)
        >= 3
    }
  }
}

test "however wildly the rig is driven, everyone steps clear in time" {
  set_time_limit(2m)
  var rng = random.new(each(0..4))
  var game = Game(rng.below(6)), crowd = Crowd(game)
  for turn in 0..8 {
    pedal: Control = if turn % 2 == 0 { :reverse } else { :forward }
    drive_watchfully(edit game, edit crowd, pedal, F64(rng.between(-540, 540)), 30)
  }
}

test "everyone steps clear, and someone still winces, as the rig is driven into the hedge" {
  set_time_limit(4m)

  // The first meets it squarely, the second at a slant, and the third in a corner of the field.
  (target, degrees) =
    each((point(68.0, 0.0), 0.0), (point(0.0, 44.0), 50.0), (point(-68.0, -44.0), 225.0))
  (pedal, turn) = each((Control.forward, 0.0), (Control.reverse, 180.0))
  start = Rig {
    axle: target - geometry.direction(degrees.to_radians()) * 16.0,
    heading: (degrees + turn).to_radians(),
  }

  var game = Game.at(site_from(start, [tent_at(0.0, 0.0)])), crowd = Crowd(game)
  drive_watchfully(edit game, edit crowd, pedal, 0.0, 100)
  expect game.drive.bumps == [:hedge]
}

test "nobody is caught between the caravan and the hedge as it scrapes along" {
  set_time_limit(4m)
  var game = Game.at(site_along_hedge(each(0.02, 0.6))), crowd = Crowd(game)
  drive_watchfully(edit game, edit crowd, :reverse, 0.0, 50)
  drive_watchfully(edit game, edit crowd, :reverse, each(-300.0, 300.0), 50)
  expect game.drive.bumps == [:hedge]
}

test "everyone steps clear between tents, even those who are running out of them" {
  set_time_limit(4m)

  // The planner leaves 5 meters between tents, and the caravan only just fits in the narrower lane.
  aside = each(2.4, 5.0) / 2.0 + 1.9
  tents = [-2.0, -6.0, -10.0, -14.0].flat_map(x => [tent_at(x, aside), tent_at(x, -aside)])
  var game = Game.at(site_with(tents)), crowd = Crowd(game)
  drive_watchfully(edit game, edit crowd, :reverse, 0.0, 50)
  drive_watchfully(edit game, edit crowd, :forward, 0.0, 20)
  drive_watchfully(edit game, edit crowd, :reverse, 300.0, 60)
  expect crowd.people.size == 30_400 and game.drive.bumps is [:hazard(_)]
}

test "everyone steps clear of a jackknife that closes on a tent" {
  set_time_limit(4m)
  var game = Game.at(site_with([tent_at(-5.5, 3.8)])), crowd = Crowd(game)
  drive_watchfully(edit game, edit crowd, :forward, 0.0, 2)
  drive_watchfully(edit game, edit crowd, :reverse, -540.0, 50)
  expect game.drive.latest == :jackknife
}

test "at any turn of the wheel, people are wincing exactly if the curve would hit something" {
  var game = Game(each(0, 5)), crowd = Crowd(game), winces = 0
  for degrees in -540..=540 by 30 {
    game.driver.turn_to(F64(degrees))
    play(edit game, edit crowd, 2)
    if game.drive.curve.outcome is :bump(_) {
      expect crowd.people.items().count(person => person.wince == 1) > 5
      winces += 1
    } else {
      expect crowd.people.items().all(person => person.wince == 0)
    }
  }

  expect 0 < winces < 37
}

test "each pull forward brings 400 more people out of the tents" {
  var game = Game(0), crowd = Crowd(game)
  tents = game.drive.site.field.hazards
    .filter(hazard => hazard.thing == :tent)
    .map(tent => tent.at.to_f32())
  for pull in 1..=2 {
    game.driver.hold(:forward)
    play(edit game, edit crowd, 2)
    expect crowd.people.size == 30_000 + 400 * pull
    expect crowd.people.items().count(person => tents.has(person.at)) > 350

    game.driver.release(:forward)
    game.driver.hold(:reverse)
    play(edit game, edit crowd, 40)
    game.driver.release(:reverse)
    expect crowd.people.items().count(person => tents.has(person.at)) == 0
  }
}

test "after the fiftieth pull, each one still brings a straggler" {
  set_time_limit(2m)
  var game = Game.at(site_with([tent_at(0.0, 20.0)])), crowd = Crowd(game), sizes = List<Int>()
  for _ in 0..52 {
    drive_watchfully(edit game, edit crowd, :forward, 0.0, 2)
    drive_watchfully(edit game, edit crowd, :reverse, 0.0, 1)
    sizes.push(crowd.people.size)
  }

  expect sizes[48..] == [49_600, 50_000, 50_001, 50_002]
}

test "nobody is left running on the spot against the caravan" {
  var game = Game(0), crowd = Crowd(game)
  game.driver.hold(:forward)
  play(edit game, edit crowd, 5)
  game.driver.release_all()
  play(edit game, edit crowd, 200)
  expect crowd.people.items().count(person => person.hurry > 0.1) == 0
}

test "nobody sits until the caravan is parked, and then they all do, clear of its tracks" {
  set_time_limit(2m)
  var game = Game(1), crowd = Crowd(game)
  game.hand_to_warden()
  while not game.drive.is_parked() {
    expect crowd.people.items().all(person => person.ease == 0)
    play(edit game, edit crowd, 1)
    expect count_near(crowd, game.drive.rig, 0.4) == 0
  }

  play(edit game, edit crowd, 70)
  expect crowd.people.items().all(person => person.ease == 1 and person.wince == 0)
  for mark in game.trail.marks { expect count_near(crowd, mark, 0.0) == 0 }
}

test "once the rig has gone by, everyone is back where they first stood" {
  set_time_limit(2m)
  var game = Game(1), crowd = Crowd(game)
  homes = crowd.people.items().map(person => person.at)
  game.hand_to_warden()
  play(edit game, edit crowd, 250)
  bend = game.drive.site.route()[300].axle.to_f32()
  for index, person in crowd.people.items() {
    if (homes[index] - bend).length() < 6 { expect (person.at - homes[index]).length() < 0.01 }
  }
}

test "there's someone to wince at each hazard, and all along the hedge" {
  game = Game(5)
  crowd = Crowd(game)
  edges = bounds.corners()
    .flat_map(corner => [corner, bounds.place(corner.x, 0.0), bounds.place(0.0, corner.y)])
  for place in game.drive.site.field.hazards.map(hazard => hazard.at) + edges {
    alarm = Alarm { at: place.to_f32(), age: 0, urgency: 0 }
    expect crowd.people.items().count(person => alarm.strength_at(person.at) > 0.85) >= 5
  }
}
