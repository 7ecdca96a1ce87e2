import math { pi }
import ./fixtures { field_with, straight_rig, tap_at }

fn is_hit(x: F64, y: F64) -> Bool {
  field_with([tap_at(x, y)]).obstacle_to(straight_rig) is not none
}

test "a tap is hit when its edge reaches the car or the caravan" {
  expect is_hit(3.94, 0.0) and not is_hit(3.96, 0.0)
  expect is_hit(1.0, 1.24) and not is_hit(1.0, 1.26)
  expect is_hit(-5.0, -1.49) and not is_hit(-5.0, -1.51)
  expect is_hit(-8.04, 0.0) and not is_hit(-8.06, 0.0)
}

test "the hedge stops either end" {
  (inside, outside) = each((64.3, 64.5), (-60.2, -60.4))
  expect field_with([]).obstacle_to(Rig { axle: point(inside, 0.0), heading: 0.0 }) is none
  expect field_with([]).obstacle_to(Rig { axle: point(outside, 0.0), heading: 0.0 }) == :hedge
}

test "parking takes the whole caravan on the pitch, the right way round, in reverse" {
  (field, square) = (field_with([]), Rig { axle: point(-30.0, 0.0), heading: 0.0 })
  expect field.step(square, 0, :reverse).outcome == :parked
  expect field.step(square, 0, :forward).outcome == :rolling
  expect not field.is_parked(Rig { axle: point(-30.0, 0.9), heading: 0.0 })
  expect not field.is_parked(Rig { axle: point(-40.0, 0.0), heading: pi })
}
