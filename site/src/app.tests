import test_tabs { open_tab, wait }
import ./rules/geometry { point }
import ./visit { Visit, is_blue, is_grass, is_green, is_orange, is_straw, is_white }

with test_tabs

test "without a GPU, the page says so" {
  tab = open_tab("/")
  wait(100ms)
  expect tab.is_visible("This page needs WebGPU.")
}

test "the view opens on the whole field, and then follows the rig as it's steered" {
  set_time_limit(2m)
  var visit = Visit()
  visit.pass(500ms)
  expect is_green(visit.color_at(point(0.0, -45.5)))

  visit.hold(:left, 600ms)
  visit.hold(:reverse, 3s)
  rig = visit.game.drive.rig
  expect rig.fold > 0.5
  expect is_white(visit.color_at(rig.caravan().place(-0.3, -0.45)))
  expect is_blue(visit.color_at(rig.car().place(1.6, 0.0)))
}

test "hats hide the ground, marshals stand on the pitch, and tents show above them" {
  set_time_limit(2m)
  var visit = Visit()
  field = copy visit.game.drive.site.field
  visit.pass(500ms)
  expect visit.percent(field.pitch.center, 1.8, is_orange) > 50
  expect visit.percent(field.hazards[1].at, 1.4, color => color.b > color.r + 10) > 85

  visit.pass(4s)
  beside = visit.game.drive.rig.caravan().place(0.0, 8.0)
  expect visit.percent(beside, 4.0, is_straw) > 30
  expect visit.percent(beside, 4.0, is_grass) < 8
}

test "a parting opens behind the caravan, and swings with the wheel" {
  set_time_limit(2m)
  var visit = Visit()
  visit.pass(3s)
  (behind, aside) = (
    visit.game.drive.rig.caravan().place(-9.0, 0.0),
    visit.game.drive.rig.caravan().place(-6.0, 2.6),
  )
  expect visit.percent(behind, 0.7, is_grass) > 90
  expect visit.percent(aside, 0.5, is_grass) < 10

  visit.hold(:left, 500ms)
  visit.pass(2s)
  expect visit.percent(behind, 0.7, is_grass) < 10
  expect visit.percent(aside, 0.5, is_grass) > 90
}
