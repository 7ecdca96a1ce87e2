import shading { vec2 }
import ../rules/fixtures { site_with, tap_at }
import ./camera { Camera }

// A meter is 10 pixels, and the wince is at the pixel (100, 100).
const square_window = Viewport {
  camera: Camera { center: Point.zero(), size: point(20.0, 20.0) },
  size: point(200.0, 200.0),
}

const wince = Alarm { at: vec2(0, 0), age: 0, urgency: 0 }

test "nobody speaks within 9 meters to the side of a wince, from 1 above it to 5.5 below" {
  var drive = Drive(site_with([tap_at(-13.0, 3.5)]))
  expect not rules_out_speaker(point(-13.0, 3.5), drive)

  drive.advance(-60, none)
  for (inside, outside) in [
    (point(8.9, 0.0), point(9.1, 0.0)),
    (point(-8.9, 0.0), point(-9.1, 0.0)),
    (point(0.0, -0.9), point(0.0, -1.1)),
    (point(0.0, 5.4), point(0.0, 5.6)),
  ] {
    expect rules_out_speaker(point(-13.0, 3.5) + inside, drive)
    expect not rules_out_speaker(point(-13.0, 3.5) + outside, drive)
  }
}

test "as a box nears a wince, it's first in the reserved square, then fades, and then ends" {
  (corner, is_reserved, fades, ends) = each(
    (116.0, false, false, false),
    (114.0, true, false, false),
    (110.0, true, true, false),
    (101.0, true, true, false),
    (99.0, true, true, true),
  )
  box = Area { low: point(corner, corner), high: point(200.0, 200.0) }
  expect reserved_areas(wince, square_window).any(area => not area.misses(box)) == is_reserved
  expect (fading_circle(wince, square_window) is some(circle) and circle.overlaps(box)) == fades
  expect ends_bubble(box, wince, square_window) == ends
}

test "without a wince, nothing is too near" {
  expect reserved_areas(none, square_window).is_empty()
    and fading_circle(none, square_window) is none
  expect not ends_bubble(Area { low: Point.zero(), high: square_window.size }, none, square_window)
}
