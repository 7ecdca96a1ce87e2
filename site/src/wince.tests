// Tests that the parting and the wince show in the picture, and that nothing hides them.
import random
import test_tabs { css }
import ./readings { overlays, tallies }
import ./rules/geometry { point }
import ./visit { Visit, is_grass, is_pink }

with test_tabs

test "a parting opens behind the caravan, and swings with the wheel" {
  set_time_limit(30m)
  var visit = Visit()
  visit.pass(3s)
  (behind, aside) = (
    visit.game.drive.rig.caravan().place(-12.0, 0.0),
    visit.game.drive.rig.caravan().place(-6.0, 2.6),
  )
  expect visit.percent(behind, 0.7, is_grass) > 90
  expect visit.percent(aside, 0.5, is_grass) < 10

  visit.hold(:left, 700ms)
  visit.pass(2s)
  expect visit.percent(behind, 0.7, is_grass) < 10
  expect visit.percent(aside, 0.5, is_grass) > 90
}

test "faces turn pink round the thing that the curve would hit, and only while it would" {
  set_time_limit(30m)
  var visit = Visit()
  visit.pass(3s)

  :hazard(index) = (visit.game.drive.wince() else panic("no wince")) else panic("it's the hedge")
  hazard = visit.game.drive.site.field.hazards[index]
  expect visit.percent(hazard.at, 1.5, is_pink) > 30

  // After 3 seconds there's a ring about 7 meters out, with calm inside it.
  expect visit.percent(hazard.at + point(0.0, 7.0), 0.7, is_pink) > 20
  expect visit.percent(hazard.at + point(0.0, 4.4), 0.4, is_pink) == 0

  visit.hold(:left, 600ms)
  visit.pass(300ms)
  expect visit.game.drive.wince() is none
  expect visit.percent(hazard.at, 1.5, is_pink) == 0
}

test "holding Forward moves the parting ahead and calms the wince behind, until it's let go" {
  set_time_limit(30m)
  var visit = Visit()
  visit.pass(3s)
  (rig, barbecue) = (visit.game.drive.rig, visit.middle_of_wince())
  (ahead, behind) = (rig.car().place(6.0, 0.0), rig.caravan().place(-7.0, 0.0))

  // The barbecue is only in view at first.
  visit.hold(:forward, 300ms)
  expect visit.percent(barbecue, 1.0, is_pink) == 0
  visit.hold(:forward, 700ms)
  expect visit.percent(ahead, 0.7, is_grass) > 90 and visit.percent(behind, 0.7, is_grass) < 10

  visit.pass(1500ms)
  expect visit.percent(ahead, 0.7, is_grass) < 10 and visit.percent(behind, 0.7, is_grass) > 90
  expect visit.percent(barbecue, 1.5, is_pink) > 30
}

test "faces turn pink round a barbecue ahead, and stay so until Forward is let go" {
  set_time_limit(30m)
  var visit = Visit()
  visit.skip_to(1)
  visit.hold(:right, 2s)
  visit.hold(:forward, 3s)
  barbecue = visit.middle_of_wince()
  expect visit.percent(barbecue, 1.5, is_pink) > 30
  expect tallies(visit.tab) == ["30,400", "1", "0"]

  // They've stood back from it by now.
  visit.hold(:forward, 3s)
  expect visit.percent(barbecue, 2.7, is_pink) > 15
  expect tallies(visit.tab) == ["30,400", "1", "1"]
  visit.pass(300ms)
  expect visit.percent(barbecue, 2.7, is_pink) == 0
}

test "the pointer on the Forward pedal brings a wince at once" {
  set_time_limit(30m)
  var visit = Visit()
  visit.skip_to(5)
  visit.hold(:left, 2s)
  visit.hold(:reverse, 4s)
  visit.hold(:right, 3s)
  visit.tab.point_at("Forward", 50.0, 30.0)
  visit.tab.pointer_down()
  visit.game.driver.hold(:forward)
  visit.pass(200ms)
  gnome = visit.middle_of_wince()
  expect visit.percent(gnome, 1.5, is_pink) > 30

  visit.pass(800ms)
  visit.tab.pointer_up()
  visit.game.driver.release(:forward)
  visit.pass(300ms)
  expect visit.percent(gnome, 1.5, is_pink) == 0
  expect tallies(visit.tab) == ["30,400", "1", "0"]
}

test "a phone shows the wince where the car would meet the hedge" {
  set_time_limit(30m)
  var visit = Visit(width: 390, height: 780)
  visit.skip_to(1)
  visit.hold(:forward, 18700ms)
  hedge = visit.middle_of_wince()
  expect visit.percent(hedge, 1.5, is_pink) > 15

  // That's in the middle of the window, away from the signs and the controls.
  expect (visit.pixel_of(hedge) - visit.window / 2.0).length() < 130.0
  expect tallies(visit.tab) == ["30,400", "1", "0"]
}

test "a phone shows a wince that's as far behind as the crowd looks" {
  set_time_limit(30m)
  var visit = Visit(width: 390, height: 780)
  visit.hold(:forward, 1400ms)
  visit.pass(1500ms)
  expect visit.game.drive.curve.rigs.size > 480
  expect visit.percent(visit.middle_of_wince(), 1.5, is_pink) > 30
}

test "in a small window, the hint doesn't hide a wince" {
  set_time_limit(30m)
  var visit = Visit()
  visit.ask_warden()
  visit.pass(8s)
  expect visit.count_over_wince(".hint") == 1
  expect visit.count_over_wince(".hint:not([data-see-through])") == 0
}

test "in any window, whatever is in front of a wince is see-through, and only during one" {
  set_time_limit(30m)
  (site, is_looking_around) = each((0, false), (1, false), (3, true))
  var visit = Visit(), rng = random.new(site), overlaps = 0, calm_moments = 0
  visit.skip_to(site)
  visit.ask_warden()
  if is_looking_around { visit.tab.press("m") }
  visit.game.is_looking_around = is_looking_around
  for _ in 0..50 {
    visit.resize(rng.between(320, 800), rng.between(300, 600))
    visit.pass(200ms, is_drawn: false)
    was_calm = visit.game.alarm is none
    visit.pass(100ms, is_drawn: false)

    // The page is a frame behind.
    if visit.game.alarm is some(alarm) and alarm.age > 0.1 {
      overlaps += visit.count_over_wince(overlays)
      expect visit.count_over_wince("{overlays}:not([data-see-through])") == 0
    } else if was_calm and visit.game.alarm is none {
      expect visit.tab.count(css("[data-see-through]")) == 0
      calm_moments += 1
    }
  }

  expect overlaps > 0 and calm_moments > 0
}
