import ../rules/curve { Curve }
import ../rules/field { Hazard }
import ../rules/fixtures { field_with, site_with, straight_rig }
import ./sample_layouts { layouts }
import ./trail { Trail }

test "the view behind has room for any tent that the car's nose could swing into" {
  rig = Rig { ..straight_rig, fold: each(0.0, 0.3, -0.7, 1.3) }
  camera = Camera.following(rig, :reverse)
  var bumps = 0
  for (side, wheel) in [(0.9, -540), (-0.9, 540)] {
    for degrees in 0..360 by 3 {
      at = rig.car().place(2.2, side) + direction(F64(degrees).to_radians()) * 1.901
      field = field_with([Hazard { thing: :tent, at }])
      if field.obstacle_to(rig) is not none { continue }
      if Curve(field, rig, wheel, :reverse).outcome is not :bump(_) { continue }

      // A circle fits the window whichever way the rig is facing.
      expect (at - camera.center).length() < min(camera.size.x, camera.size.y) / 2.0 - 0.5
      bumps += 1
    }
  }

  expect bumps > 10
}

// Where a rig might have stood, anywhere in the field and facing any way.
data Stop { x: i8, y: i8, heading: i8, fold: i8 }

fn Stop.rig(self) -> Rig {
  Rig { axle: point(F64(@x) / 2.0, F64(@y) / 3.0), heading: F64(@heading), fold: F64(@fold) / 92.0 }
}

test "within five seconds, the view has any tracks and the rig in a clear part of the window" (
  stops: List<Stop>,
  last: Stop,
  which: u8,
) {
  (rig, layout) = (last.rig(), layouts[Int(which) % layouts.size])
  var trail = Trail(site_with([])), camera = Camera.following(rig, :reverse)
  for stop in stops { trail.follow(stop.rig()) }
  goal = Camera.surveying(rig, trail.marks).clear_of_covers(layout)
  for _ in 0..5 * 60 { camera.glide_toward(goal) }

  size = layout.window.size()
  for place in rig.corners() + trail.ruts.flat_map(rut => [rut.from.to_f64(), rut.to.to_f64()]) {
    pixel = camera.in_window(place, size.x / size.y) * size
    expect layout.is_clear(Area.around(pixel, point(2.0, 2.0)))
  }

  // Even tracks that fill the field are at least a pixel to the meter.
  expect camera.visible_size(size.x / size.y).y < size.y
}

test "the tracks aren't pushed into a corner for the sake of a few pixels" {
  sign = Area { low: point(8.0, 8.0), high: point(343.0, 62.0) }
  toolbar = Area { low: point(562.0, 8.0), high: point(732.0, 50.0) }
  verdict = Area { low: point(61.0, 267.0), high: point(679.0, 334.0) }
  tracks = Camera { center: point(0.0, 0.0), size: point(70.0, 42.0) }
  expect tracks.clear_of_covers(Layout(point(740.0, 340.0), [sign, toolbar, verdict])).center.x
    == 0.0
}

test "a window with no clear part still has a view" {
  camera = Camera.surveying(straight_rig, [straight_rig])
  expect camera.clear_of_covers(Layout(each(point(0.0, 0.0), point(1.0, 1.0)))) == camera
}
