import ./fixtures { field_with, site_with, straight_rig, tap_at }
import ./geometry { point }

// The pitch is 29 meters back, which takes 967 steps.
fn is_accepted(take field: Field, steps: Size = 967, wheel: Wheel = 0) -> Bool {
  Site.checked(field, straight_rig, List.filled(steps, wheel)) is not none
}

test "a site needs a reverse that ends on the pitch, and touches nothing" {
  expect is_accepted(field_with([tap_at(-20.0, 2.0)]))
  expect not is_accepted(field_with([tap_at(-20.0, 1.0)]))
  expect not is_accepted(field_with([tap_at(3.94, 0.0)]))
  expect not is_accepted(field_with([]), steps: each(0, 966, 968))
  expect not is_accepted(field_with([]), wheel: 100)
}

test "a site's route runs from the start to the pitch" {
  site = site_with([])
  expect site.route().first() == straight_rig
  expect (site.route()[967].axle - point(-29.01, 0.0)).length() < 1e-6
}
