import shading { vec2 }
import ../rules/fixtures { site_along_hedge, site_with, tap_at }
import ../rules/rig { Gear, Rig, Wheel }
import ../rules/steering

test "the alarm is at the thing that would be hit, and starts afresh for another" {
  var drive = Drive(site_with([tap_at(-13.0, 3.5), tap_at(-13.0, -3.5)]))
  expect raised_by(drive, none) is none

  drive.advance(-60, none)
  first = raised_by(drive, raised_by(drive, none))
  expect first is some(alarm) and alarm.at == vec2(-13, 3.5) and alarm.age > 0
  drive.advance(60, none)
  expect raised_by(drive, first) is some(next) and next.at == vec2(-13, -3.5) and next.age == 0
}

test "in either gear, urgency goes from 0 when the wince starts to 1 at the bump" {
  var drive = Drive(site_with([tap_at(12.0, 0.0), tap_at(-24.0, 3.0)]))
  (wheel, gear) = each((Wheel(0), Gear.forward), (Wheel(-5), Gear.reverse))
  while drive.wince() is none and drive.latest == :rolling { drive.advance(wheel, gear) }
  expect raised_by(drive, none) is some(first) and first.urgency == 0
  while drive.latest == :rolling { drive.advance(wheel, gear) }
  expect raised_by(drive, none) is some(last) and last.urgency > 0.99
}

test "an alarm for the hedge is where the car or the caravan would meet it" {
  var drive = Drive(site_with([]))
  while drive.rig.heading < 1.57 { drive.advance(400, :forward) }
  for _ in 0..1050 { drive.advance(0, :forward) }
  expect raised_by(drive, none) is some(ahead) and ahead.at.y.is_near(44, 0.05)

  drive.advance(0, none)
  while drive.wince() is none {
    drive.advance(steering.wheel_for_fold(drive.rig, 0.0), :reverse)
  }

  expect raised_by(drive, none) is some(alarm) and alarm.at.y.is_near(-44, 0.05)
}

test "beside the hedge, the alarm is at the corner that would hit, though another is closer now" {
  var drive = Drive(site_along_hedge(each(0.002, 0.02, 0.05, 0.5))), winces = 0
  gear = each(Gear.forward, Gear.reverse)
  for wheel in -540..=540 by 20 {
    drive.advance(wheel, gear, is_step_due: false)
    alarm = raised_by(drive, none) else continue
    var rig = drive.rig
    while corners_in_hedge(rig).is_empty() { rig = rig.rolled(wheel, gear) }
    expect corners_in_hedge(rig).any(corner => (corner - alarm.at.to_f64()).length() < 0.1)
    winces += 1
  }

  expect winces > 20
}

fn corners_in_hedge(rig: Rig) -> List<Point> {
  [rig.car(), rig.caravan()]
    .flat_map(body => body.corners())
    .filter(corner => corner.x.abs() > 68.0 or corner.y.abs() > 44.0)
}

test "the nearest wince at once, and rings then travel outward with calm between them" {
  fresh = Alarm { at: Vec2.zero(), age: 0, urgency: 1 }
  expect [0, 2, 4, 7, 10, 15].map(x => fresh.strength_at(vec2(F32(x), 0))) == [1, 1, 0, 0, 0, 0]

  later = Alarm { ..fresh, age: 1 }
  expect [0, 2, 4, 7, 10, 15].filter(x => later.strength_at(vec2(0, F32(x))) > 0.5) == [0, 2, 4, 10]
}
