import ../rules/fixtures { site_with, tap_at }

test "a hazard is hidden until it's hit, and then stays in sight" {
  var drive = Drive(site_with([tap_at(-13.0, 3.5), tap_at(-13.0, -3.5)]))
  drive.advance(-60, none)
  expect drive.wince() is not none and in_sight(drive).is_empty()

  while drive.bumps.is_empty() { drive.advance(-60, :reverse) }
  for _ in 0..200 { drive.advance(0, :forward) }
  expect in_sight(drive).map(prop => (prop.pose.center, prop.is_knocked))
    == [(vec2(-13, 3.5), true)]
}
