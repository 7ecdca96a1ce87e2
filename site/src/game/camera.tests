import ../rules/curve { Curve }
import ../rules/field { Hazard }
import ../rules/fixtures { field_with, straight_rig }

test "the view behind has room for any tent that the car's nose could swing into" {
  rig = Rig { ..straight_rig, fold: each(0.0, 0.3, -0.7, 1.3) }
  camera = Camera.following(rig, :reverse)
  var bumps = 0
  for (side, wheel) in [(0.9, -540), (-0.9, 540)] {
    for degrees in 0..360 by 3 {
      at = rig.car().place(2.2, side) + direction(F64(degrees).to_radians()) * 1.901
      field = field_with([Hazard { thing: :tent, at }])
      if field.obstacle_to(rig) is not none { continue }
      if Curve(field, rig, wheel, :reverse).outcome is not :bump(_) { continue }

      // A circle fits the window whichever way the rig is facing.
      expect (at - camera.center).length() < min(camera.size.x, camera.size.y) / 2.0 - 0.5
      bumps += 1
    }
  }

  expect bumps > 10
}
