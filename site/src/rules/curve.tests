import ./field { Hazard }
import ./fixtures { field_with, straight_rig, tap_at }
import ./geometry { point }

fn curve_past(take hazards: List<Hazard>, wheel: Wheel, gear: Gear = :reverse) -> Curve {
  Curve(field_with(hazards), straight_rig, wheel, gear)
}

test "a curve ends at the first thing in its way" {
  curve = curve_past([tap_at(-20.0, 0.0), tap_at(-12.0, 2.0), tap_at(-16.0, 1.0)], 0)
  expect curve.outcome == :bump(:hazard(2))
  expect curve.end().axle.x.is_near(-7.95, 0.04)
}

test "the crowd looks 15 meters behind, and 6 ahead" {
  expect curve_past([tap_at(-23.0, 0.0)], 0).outcome == :bump(:hazard(0))
  expect curve_past([tap_at(-23.1, 0.0)], 0).outcome == :rolling
  expect curve_past([tap_at(9.94, 0.0)], 0, :forward).outcome == :bump(:hazard(0))
  expect curve_past([tap_at(9.96, 0.0)], 0, :forward).outcome == :rolling
}

test "a forward curve carries on across the pitch" {
  field = field_with([tap_at(-23.0, 0.0)])
  curve = Curve(field, Rig { ..straight_rig, axle: point(-32.0, 0.0) }, 0, :forward)
  expect curve.rigs.any(rig => field.is_parked(rig))
  expect curve.outcome == :bump(:hazard(0))
}

test "a curve swings with the wheel, and ends in a jackknife if nothing stops it" {
  expect curve_past([tap_at(-13.0, 3.5)], -60).outcome == :bump(:hazard(0))
  expect curve_past([tap_at(-13.0, 3.5)], 60).outcome == :jackknife
}

test "the car's nose can swing into things too" {
  expect curve_past([tap_at(1.0, -1.5)], 540).outcome == :bump(:hazard(0))
  expect curve_past([tap_at(1.0, -1.5)], 0).outcome == :rolling
}
