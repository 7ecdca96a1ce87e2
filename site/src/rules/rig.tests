import ./geometry { point }

fn folded(fold: F64) -> Rig { Rig { axle: Point.zero(), heading: 0.0, fold } }

fn driven(start: Rig, wheel: Wheel, gear: Gear, meters: F64) -> Rig {
  var rig = start
  for _ in 0..(meters / step_length).round().to_int_clamped() { rig = rig.rolled(wheel, gear) }
  rig
}

test "a straight rig reverses in a straight line" {
  rig = driven(folded(0.0), 0, :reverse, 9.0)
  expect (rig.car().center - point(-7.6, 0.0)).length() < 1e-9
  expect (rig.caravan().center - point(-14.0, 0.0)).length() < 1e-9
}

test "left hand down sends the car's tail left, and the caravan's right" {
  // The car faces along x, so its left is toward negative y.
  rig = driven(folded(0.0), -200, :reverse, 4.0)
  expect rig.axle.y < -0.3
  expect rig.caravan().forward.y < -0.1
}

test "a small kink grows in reverse and dies away going forward, as the tractrix does" {
  (gear, sign) = each((Gear.reverse, 1.0), (Gear.forward, -1.0))
  exact = 2.0 * ((0.05 / 2.0).tan() * (sign * 9.0 / 4.0).exp()).atan()
  expect (driven(folded(0.05), 0, gear, 9.0).fold / exact).is_near(1.0, 0.01)
}

test "towed round a circle, the caravan cuts the corner by as much as Pythagoras says" {
  radius = 2.8 / (20.0).to_radians().tan()
  rig = driven(folded(0.0), 360, :forward, 90.0)
  center = point(0.0, radius)
  expect (rig.axle - center).length().is_near(radius, 0.001)
  expect (rig.caravan_axle() - center).length()
    .is_near((radius * radius + 1.21 - 16.0).sqrt(), 0.001)
}

test "opposite lock saves a bad fold, but past 67 degrees only pulling forward does" {
  expect driven(folded(1.1), full_lock, :reverse, 3.0).fold < 1.1
  expect driven(folded(1.25), full_lock, :reverse, 12.0).is_jackknifed()
  expect driven(folded(1.39), 0, :forward, 12.0).fold < 0.1
}

test "the caravan's tyres never slide sideways" (wheel: Wheel, gear: Gear, fold: i8) {
  before = folded(F64(fold) / 128.0 * max_fold)
  moved = before.rolled(wheel, gear).caravan_axle() - before.caravan_axle()
  expect before.caravan().forward.cross(moved).abs() < step_length / 100.0
}
