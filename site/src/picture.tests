// Tests that each kind of thing is drawn where it should be. They have long time limits, since they
// compete for a GPU that is drawn in software.
import test_tabs { css, wait }
import ./game/game { Game }
import ./picture/paint { Pose }
import ./picture/sky
import ./readings { tallies }
import ./rules/geometry { point }
import ./visit {
  Visit, is_blue, is_brass, is_dark, is_grass, is_green, is_mud, is_orange, is_pink, is_red,
  is_straw, is_violet, is_white,
}

with test_tabs

test "the view opens on the whole field, and then follows the rig as it's steered" {
  set_time_limit(30m)
  var visit = Visit()
  visit.pass(500ms)
  expect is_green(visit.color_at(point(0.0, -45.5)))

  visit.hold(:left, 600ms)
  visit.hold(:reverse, 3s)
  rig = visit.game.drive.rig
  expect rig.fold > 0.5
  expect is_white(visit.color_at(rig.caravan().place(-0.3, -0.45)))
  expect is_blue(visit.color_at(rig.car().place(1.6, 0.0)))
}

test "hats hide the ground, marshals stand on the pitch, and tents and the flag show above them" {
  set_time_limit(30m)
  var visit = Visit()
  field = copy visit.game.drive.site.field
  visit.pass(500ms)
  expect visit.percent(field.pitch.center, 1.8, is_orange) > 50
  expect is_red(visit.color_at(field.hazards[0].at + point(1.0, -2.55)))
  expect visit.percent(field.hazards[1].at, 1.4, color => color.b > color.r + 10) > 85

  visit.pass(4s)
  beside = visit.game.drive.rig.caravan().place(0.0, 8.0)
  expect visit.percent(beside, 4.0, is_straw) > 30
  expect visit.percent(beside, 4.0, is_grass) < 8

  // The pitch is out of sight by now, so a pointer lies in its direction from the window's middle.
  (pointer, middle) = (visit.tab.bounding_box(css(".flag-pointer")), point(400.0, 300.0))
  toward_pointer = point(pointer.x, pointer.y) + pointer.width / 2.0 - middle
  toward_pitch = visit.pixel_of(field.pitch.center) - middle
  expect toward_pointer.normalize_or_zero().dot(toward_pitch.normalize_or_zero()) > 0.999
}

// The rig is drawn over the crowd, so this looks at the ground beside the car and the drawbar.
fn expect_room_round_rig(visit: Visit) {
  rig = visit.game.drive.rig
  expect visit.hats_beside(rig.car(), 0.25) == 0
  for side in [-0.7, 0.7] {
    expect visit.percent(rig.caravan().place(3.7, side), 0.2, is_straw) == 0
  }
}

// A new crowd starts out all over the field, under the rig too. In its first frame nobody has had
// time to walk, so all the room is made by the GPU's last step for each person.
fn expect_new_crowd_to_step_clear(visit: Visit) {
  caravan = visit.game.drive.rig.caravan()
  expect visit.hats_beside(caravan, 0.5) < 5
  visit.tab.lose_gpu(missing_for: 1s)
  wait(2s)
  expect_room_round_rig(visit)

  // That it is the first frame shows in how closely they're still standing. Even a solid row
  // is only half straw, since the rest is faces, hatbands and shadow.
  expect visit.hats_beside(caravan, 0.5) > 5
}

test "on the GPU, everyone steps clear of a jackknife, and out of its fold" {
  set_time_limit(30m)
  var visit = Visit()
  visit.hold(:left, 2s)
  visit.hold(:reverse, 2s)
  expect_room_round_rig(visit)

  visit.hold(:reverse, 3s)
  expect visit.game.drive.latest == :jackknife
  expect_new_crowd_to_step_clear(visit)
  rig = visit.game.drive.rig
  fold = rig.car().place(2.2, 0.0).mix(rig.caravan().center, 0.5)
  expect visit.percent(fold, 0.7, is_straw) == 0
}

test "on the GPU, everyone steps clear as the car is driven into the hedge" {
  set_time_limit(30m)
  var visit = Visit()
  visit.hold(:right, 300ms)
  visit.hold(:forward, 27s)
  expect_room_round_rig(visit)

  visit.hold(:forward, 1s)
  visit.pass(3s)
  expect visit.game.drive.bumps == [:hedge]
  expect_new_crowd_to_step_clear(visit)
}

test "the barbecue that's hit comes into view, in a clearing, and smokes" {
  set_time_limit(30m)

  // In a smaller window, the bubble has to move out of the hint's way.
  var visit = Visit(width: 1280, height: 720)
  visit.hold(:reverse, 8s)
  visit.pass(1s)
  [:hazard(index)] = visit.game.drive.bumps else panic("there should be one bump")
  barbecue = visit.game.drive.site.field.hazards[index]
  expect barbecue.thing == :barbecue
  expect visit.percent(barbecue.at, 0.4, color => is_grass(color) or is_pink(color)) == 0
  expect visit.percent(barbecue.at, 0.4, is_dark) > 10
  expect visit.percent(barbecue.at, 0.9, is_grass) > 30
  expect visit.percent(barbecue.at + point(4.0, 1.35), 0.5, color => color.r < 150) > 80
  expect tallies(visit.tab) == ["30,000", "0", "1"]

  // Its owner has something to say, in a bubble that's just above their head.
  lament = visit.game.chatter.remarks.first_where(remark => remark.topic == :bump(:barbecue))
    else panic("nobody minded")
  bubble = visit.tab.bounding_box(css(".bubble", text: lament.words))
  tip = point(bubble.x + bubble.width / 2.0, bubble.y + bubble.height + 12.0)
  expect (tip - visit.pixel_of(lament.at)).length() < 10.0
}

test "pulling forward brings people in nightcaps" {
  set_time_limit(30m)
  var visit = Visit()
  beside = visit.game.drive.rig.caravan().place(0.0, 7.0)
  visit.pass(3s)
  expect visit.percent(beside, 5.0, is_violet) == 0

  for _ in 0..5 {
    visit.hold(:forward, 200ms)
    visit.hold(:reverse, 200ms)
  }

  visit.pass(7s)
  expect visit.percent(beside, 5.0, is_violet) > 10
  expect tallies(visit.tab) == ["32,000", "5", "0"]
}

test "once the caravan is parked, everyone sits down and the tracks and the hazards show" {
  set_time_limit(30m)
  var visit = Visit()
  visit.ask_warden()
  visit.pass(30s)
  expect visit.tab.is_visible("That's how it's done") and visit.tab.is_visible("33.0 m")

  trail = copy visit.game.trail
  for index in 0..12 {
    expect is_mud(visit.color_at(trail.ruts[index * 13].to.to_f64()))
  }

  expect is_white(visit.color_at(trail.chalk[3].from.mix(trail.chalk[3].to, 0.5).to_f64()))
  expect visit.percent(trail.marks[0].car().place(0.0, -9.0), 3.0, is_grass) > 20

  expect visit.percent(visit.game.drive.site.field.pitch.place(0.0, 2.2), 0.8, is_red) > 5
  expect visit.percent(visit.nearest(:peg), 0.2, is_brass) > 30
  expect visit.percent(visit.nearest(:tap), 0.35, color => color.b > 170) > 40
  expect visit.percent(visit.nearest(:gnome), 0.45, is_red) > 0

  visit.tab.click("Next site")
  visit.game = Game(1)
  visit.pass(500ms)
  expect not visit.tab.is_visible("That's how it's done")
  expect visit.percent(visit.game.drive.site.field.pitch.center, 1.5, is_orange) > 50
}

test "it rains at the third site, and at the sixth the lamps shine in the dark" {
  set_time_limit(30m)
  var visit = Visit()
  visit.skip_to(2)
  visit.pass(4s)
  parting = visit.game.drive.rig.caravan()
  expect [5.0, 7.0, 9.0, 11.0].sum(
    back => visit.percent(parting.place(-back, 0.0), 1.0, color => color.b > 120)
  ) > 0

  visit.skip_to(5)
  visit.pass(4s)
  car = visit.game.drive.rig.car()
  expect visit.percent(car.place(5.0, 0.0), 1.2, is_straw) > 25
  expect visit.percent(car.place(0.0, -9.0), 1.2, is_straw) < 5
}

test "gulls and beach balls pass over the hats" {
  set_time_limit(30m)
  var visit = Visit()
  visit.pass(3s)
  (middle, caravan) = (visit.game.camera.center.to_f32(), Pose.of(visit.game.drive.rig.caravan()))
  nearest = [
    List.filled_by(16, index => sky.gull(index, 3)),
    List.filled_by(26, index => sky.ball(index, 3, caravan)),
  ].filter_map(
    fliers => fliers.map(flier => flier.pose).min_by(pose => (pose.center - middle).length())
  )
  [gull, ball] = nearest else panic("there's one of each")
  expect is_white(visit.color_at(gull.center.to_f64()))
  wing = visit.color_at(
    (gull.center + gull.forward * 0.15 + gull.forward.perpendicular() * 0.5).to_f64()
  )
  expect wing.b > wing.g > wing.r > 100
  expect visit.percent(ball.center.to_f64(), 0.45, is_blue) > 10
}
