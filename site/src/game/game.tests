import ../rules/field { Hazard, Obstacle, Thing }
import ../rules/fixtures { site_from, site_with, tap_at }
import ../rules/geometry { Point }
import ../rules/rig { Rig, Wheel }
import ./playing { hold, let_go, pass, press }
import ./sayings { sayings_on }

const buttercup_meadow = 0
const sandy_bottom = 1
const sunset_view = 4
const late_arrivals = 5

// Plays on until something happens, and returns how far the car went.
fn meters_until(edit game: Game, has_happened: fn(Drive) -> Bool) -> F64 {
  var meters = 0.0
  for _ in 0..30 * 60 {
    if has_happened(game.drive) { return meters }
    before = game.drive.rig.axle
    game.tick()
    meters += (game.drive.rig.axle - before).length()
  }

  panic("it hadn't happened after {meters.to_fixed(1)} m")
}

// The hazard that's at the middle of the rings.
fn feared_thing(game: Game) -> Thing? {
  middle = (try game.alarm).at
  game.drive.site.field.hazards.first_where(hazard => hazard.at.to_f32() == middle)?.thing
}

fn feared(game: Game) -> Obstacle { game.drive.wince() else panic("nobody is wincing") }

test "a wince starts 6 meters before a bump ahead, and lasts until Forward is let go" {
  var game = Game(sandy_bottom)
  hold(edit game, :right, 2)
  press(edit game, :forward)
  expect meters_until(edit game, drive => drive.wince() is not none).is_near(3.6, 0.1)
  expect feared_thing(game) == :barbecue
  barbecue = feared(game)
  expect meters_until(edit game, drive => drive.latest != :rolling).is_near(6.0, 0.05)

  pass(edit game, 2)
  expect game.drive.wince() == barbecue
  expect game.drive.pulls == 1 and game.drive.bumps == [barbecue]
  let_go(edit game)
  expect game.alarm is none and game.drive.curve.outcome == :jackknife
}

test "the wince moves from the barbecue that's being left to the one ahead, and back" {
  var game = Game(buttercup_meadow)
  hold(edit game, :reverse, 8)
  first = feared(game)
  hold(edit game, :left, 2)

  press(edit game, :forward)
  second = feared(game)
  expect second != first and feared_thing(game) == :barbecue
  expect meters_until(edit game, drive => drive.bumps.size == 2).is_near(4.1, 0.1)
  expect game.drive.bumps == [first, second]
  let_go(edit game)
  expect game.drive.wince() == first and feared_thing(game) == :barbecue
}

test "the wince comes before the rig moves, and doesn't flicker as it gathers speed" {
  var game = Game(late_arrivals)
  hold(edit game, :left, 2)
  hold(edit game, :reverse, 4)
  hold(edit game, :right, 3)
  expect game.drive.latest == :jackknife and game.alarm is none

  stuck = game.drive.rig
  press(edit game, :forward)
  expect game.drive.rig == stuck and game.drive.pulls == 0
  var heedless = copy game
  for _ in 1..60 {
    expect feared_thing(game) == :gnome
    game.tick()
  }

  let_go(edit game)
  expect game.drive.bumps.is_empty()
  expect meters_until(edit heedless, drive => drive.bumps.size == 1).is_near(3.1, 0.1)
}

test "nobody winces at what's behind while the rig pulls away from it" {
  var game = Game(buttercup_meadow)
  behind = feared(game)
  press(edit game, :forward)
  for _ in 1..60 {
    expect game.alarm is none
    game.tick()
  }

  let_go(edit game)
  expect game.drive.wince() == behind
}

test "they wince where the car would meet the hedge" {
  var game = Game(sandy_bottom)
  expect game.alarm is not none
  press(edit game, :forward)
  expect meters_until(edit game, drive => drive.wince() is not none).is_near(32.9, 0.1)
  middle = (game.alarm else panic("there's no alarm")).at.to_f64()

  expect meters_until(edit game, drive => drive.latest != :rolling).is_near(6.0, 0.05)
  expect game.drive.bumps == [:hedge] and game.drive.rig.car().distance_to(middle) < 0.05
}

test "with both pedals held, the rig stays put and they go on wincing at what's behind" {
  var game = Game(buttercup_meadow)
  before = copy game.drive
  game.driver.hold(:forward)
  game.driver.hold(:reverse)
  pass(edit game, 2)
  expect game.drive == before and feared_thing(game) == :barbecue
}

// The middle of the wince has to be well inside a phone's window, whichever way up that is.
fn shows_wince(game: Game) -> Bool {
  middle = (game.alarm else return false).at.to_f64()
  [0.5, 2.0].all(aspect => (game.camera.in_window(middle, aspect) - 0.5).max_abs_component() < 0.4)
}

test "a wince ahead is in view within a second of pressing Forward, and until the bump" (
  site: u8,
  wheel: Wheel,
  seconds_turning: u8,
) {
  set_time_limit(4m)
  var game = Game(site % 6)
  game.driver.turn_to(F64(wheel))
  hold(edit game, :forward, seconds_turning % 12)
  game.driver.turn_to(0.0)
  press(edit game, :forward)
  while game.alarm is none { game.tick() }

  // The view has farthest to go if it has settled behind the caravan again.
  let_go(edit game)
  pass(edit game, 4)
  press(edit game, :forward)
  pass(edit game, 1)
  for _ in 0..4 * 60 {
    expect shows_wince(game)
    game.tick()
  }

  expect game.drive.latest == :bump(feared(game))
}

// How far the middle of the wince is inside the window, in meters, whichever shape that is.
fn room_round_wince(game: Game) -> F64 {
  middle = (game.alarm else panic("there's no alarm")).at.to_f64()
  from_center = (middle - game.camera.center).abs()
  (tall, wide) = (game.camera.visible_size(0.5), game.camera.visible_size(2.0))
  min(tall.x / 2.0 - from_center.x, wide.y / 2.0 - from_center.y)
}

// The thing is straight behind, and too far off for a wince yet. Without one, there's the hedge.
fn backing_toward(thing: Thing?, degrees: Int) -> Game {
  start = Rig { axle: Point.zero(), heading: F64(degrees).to_radians() }
  var hazards = List<Hazard>()
  if thing is some(found) {
    hazards.push(Hazard { thing: found, at: start.caravan().place(-28.0, 0.0) })
  }

  var game = Game.at(site_from(start, hazards))
  press(edit game, :reverse)
  game
}

test "a wince behind is in view from the moment that you reverse into range, and after the bump" {
  // A tent's middle is the farthest from where it's hit.
  var game =
    backing_toward(each(some(Thing.tent), some(Thing.peg), none), each(0, 45, 90, 180, 270))
  _ = meters_until(edit game, drive => drive.wince() is not none)
  for _ in 0..10 * 60 {
    expect room_round_wince(game) > 0.5
    game.tick()
  }

  expect game.drive.bumps == [feared(game)]
}

test "the farthest wince behind is back in view within a second and a half of letting Forward go" {
  var game =
    backing_toward(each(some(Thing.tent), some(Thing.peg), none), each(0, 45, 90, 180, 270))
  _ = meters_until(edit game, drive => drive.wince() is not none)
  expect meters_until(edit game, drive => drive.latest != :rolling).is_near(15.0, 0.05)
  stopped_at = game.drive.rig.axle
  let_go(edit game)
  press(edit game, :forward)
  _ = meters_until(edit game, drive => (drive.rig.axle - stopped_at).length() > 14.9)

  let_go(edit game)
  if each(false, true) { game.driver.hold(:reverse) }
  for _ in 1..90 { game.tick() }
  for _ in 0..3 * 60 {
    expect room_round_wince(game) > 0.5
    game.tick()
  }
}

test "on each campsite's route, a wince behind is in view at any turn of the wheel" {
  set_time_limit(4m)
  var game = Game(each(0..6)), winces = 0
  game.hand_to_warden()
  pass(edit game, 7)
  game.dismiss_warden()
  for degrees in -540..=540 by 3 {
    game.driver.turn_to(F64(degrees))
    game.tick()
    if game.alarm is none { continue }
    expect room_round_wince(game) > 0.5
    winces += 1
  }

  expect winces > 0
}

// On a phone, a bubble is about 15 meters wide, and reaches 5 above its speaker.
fn is_wince_under_a_bubble(game: Game) -> Bool {
  middle = (game.alarm else panic("there's no alarm")).at.to_f64()
  game.chatter.remarks.any(
    remark => (middle.x - remark.at.x).abs() < 7.5 and remark.at.y - 5.0 < middle.y < remark.at.y
  )
}

test "no speech bubble hides the middle of a wince ahead" {
  set_time_limit(4m)
  var game = Game(sandy_bottom)
  hold(edit game, :right, each(2..12))  // Each wait gives different speakers.
  press(edit game, :forward)
  while game.alarm is none { game.tick() }

  for _ in 0..5 * 60 {
    expect not is_wince_under_a_bubble(game)
    game.tick()
  }

  expect game.chatter.remarks.any(remark => remark.topic == :bump(:barbecue))
}

test "no speech bubble hides the middle of a wince behind, as the wheel swings it about" {
  set_time_limit(4m)
  var game = Game(each(sandy_bottom, late_arrivals, 10, 11)), talkative_winces = 0
  game.hand_to_warden()
  pass(edit game, 9)
  game.dismiss_warden()
  for degrees in -540..=540 by 10 {
    game.driver.turn_to(F64(if degrees % 20 == 0 { degrees } else { -degrees }))
    for _ in 0..60 {
      game.tick()
      if game.alarm is none or game.chatter.remarks.is_empty() { continue }
      expect not is_wince_under_a_bubble(game)
      talkative_winces += 1
    }
  }

  expect talkative_winces > 60
}

// Feeds the wheel in step with the perfect reverse, from a place on its route.
fn park_by_hand(edit game: Game) {
  site = copy game.drive.site
  var taken = site.route().find_where(rig => (rig.axle - game.drive.rig.axle).length() < 0.001)
    else panic("the rig is off the route")
  game.driver.hold(:reverse)
  while not game.drive.is_parked() {
    expect game.verdict() is none
    before = game.drive.rig
    game.driver.turn_to(F64(site.perfect_reverse[taken]))
    game.tick()
    if game.drive.rig != before { taken += 1 }
  }
}

test "a player can earn the verdict for a perfect reverse" {
  set_time_limit(2m)
  var game = Game(buttercup_meadow)
  park_by_hand(edit game)
  expect game.verdict()?.title == "One perfect reverse"
}

test "the verdict adds bumps to pulls" {
  set_time_limit(2m)
  var game = Game(buttercup_meadow)
  hold(edit game, :reverse, 8)
  hold(edit game, :forward, 1)
  hold(edit game, :reverse, 2)
  press(edit game, :forward)
  _ = meters_until(edit game, drive => (drive.rig.axle - drive.site.start.axle).length() < 1.0)
  let_go(edit game)
  park_by_hand(edit game)
  expect (game.drive.pulls, game.drive.bumps.size) == (2, 2)
  expect game.verdict()?.title == "Well, it's in"
}

test "the more pulls and bumps in all, the ruder the verdict" {
  set_time_limit(2m)
  (pulls, bumps, title) = each(
    (1, 0, "Not bad, considering"),
    (1, 1, "Not bad, considering"),
    (2, 1, "Well, it's in"),
    (5, 0, "Well, it's in"),
    (3, 3, "Like a ploughing match"),
    (7, 4, "Like a ploughing match"),
    (7, 5, "A local legend"),
  )

  // A pull of two seconds reaches the tap, and a pull of one stops short of it.
  var game = Game.at(site_with([tap_at(6.0, 0.0)]))
  for pull in 0..pulls {
    hold(edit game, :forward, if pull < bumps { 2 } else { 1 })
    press(edit game, :reverse)
    _ = meters_until(edit game, drive => drive.rig.axle.x <= 0.0)
    let_go(edit game)
  }

  hold(edit game, :reverse, 17)
  expect (game.drive.pulls, game.drive.bumps.size) == (pulls, bumps)
  expect game.verdict()?.title == title
}

test "steering off something with the pedal still down costs no more bumps" {
  var game = Game(sunset_view)
  game.driver.turn_to(80.0)
  press(edit game, :forward)
  _ = meters_until(edit game, drive => drive.latest != :rolling)
  (obstacle, stopped_at) = (feared(game), game.drive.rig.axle)
  hold(edit game, :right, 2)
  expect (game.drive.rig.axle - stopped_at).length() > 0.2
  expect game.drive.bumps == [obstacle]
}

fn is_waved_on(game: Game) -> Bool {
  game.chatter.remarks.any(remark => sayings_on(:advice(:keep_coming)).has(remark.words))
}

test "nobody waves the rig on in the last 3 meters before a jackknife" {
  var game = Game(buttercup_meadow), meters = 0.0, last_waved_on: F64? = none
  for tick in 0..8 * 60 {
    match tick {
      0 => game.driver.hold(:left)
      30 => {
        game.driver.release(:left)
        game.driver.hold(:reverse)
      }
      150 => game.driver.hold(:right)
      270 => game.driver.release(:right)
      else => {}
    }

    before = game.drive.rig.axle
    game.tick()
    meters += (game.drive.rig.axle - before).length()
    if is_waved_on(game) { last_waved_on = meters }
  }

  expect game.drive.latest == :jackknife and game.drive.bumps.is_empty()
  expect meters - (last_waved_on else panic("nobody said it at all")) > 3.0
}
