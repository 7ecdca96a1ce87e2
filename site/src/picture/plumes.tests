import ../rules/fixtures { site_with, tap_at }

test "a tap sprays once it has been hit, and not before" {
  var drive = Drive(site_with([tap_at(-13.0, 3.5)]))
  expect puffs_from(drive, 5).is_empty()
  while drive.bumps.is_empty() { drive.advance(-60, :reverse) }
  droplets = puffs_from(drive, 5)
  expect droplets.size == 70
  expect droplets.all(
    puff => puff.color.rgb() == spray and (puff.at - vec2(-13, 3.5)).length() < 3.3
  )
}
