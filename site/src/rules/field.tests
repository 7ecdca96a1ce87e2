import math { pi }
import ./fixtures { field_with, straight_rig, tap_at }

fn is_hit(x: F64, y: F64) -> Bool {
  field_with([tap_at(x, y)]).obstacle_to(straight_rig) is not none
}

test "a tap is hit when its edge reaches the car or the caravan" {
  expect is_hit(3.94, 0.0) and not is_hit(3.96, 0.0)
  expect is_hit(1.0, 1.24) and not is_hit(1.0, 1.26)
  expect is_hit(-5.0, -1.49) and not is_hit(-5.0, -1.51)
  expect is_hit(-8.04, 0.0) and not is_hit(-8.06, 0.0)
}

test "the rig is clear of a tap once there's half a meter between them" {
  (room, is_clear) = each((0.49, false), (0.51, true))
  expect field_with([tap_at(3.95 + room, 0.0)]).is_clear_of(straight_rig, :hazard(0)) == is_clear
}

test "the hedge stops either end" {
  (inside, outside) = each((64.3, 64.5), (-60.2, -60.4))
  expect field_with([]).obstacle_to(Rig { axle: point(inside, 0.0), heading: 0.0 }) is none
  expect field_with([]).obstacle_to(Rig { axle: point(outside, 0.0), heading: 0.0 }) == :hedge
}

test "parking takes the whole caravan on the pitch, the right way round, in reverse" {
  (field, square) = (field_with([]), Rig { axle: point(-30.0, 0.0), heading: 0.0 })
  expect field.step(square, 0, :reverse).outcome == :parked
  expect field.step(square, 0, :forward).outcome == :rolling
  expect not field.is_parked(Rig { axle: point(-30.0, 0.9), heading: 0.0 })
  expect not field.is_parked(Rig { axle: point(-40.0, 0.0), heading: pi })
}

// A plain model of the bodywork, which shares no code or constant with the real one. The car's
// corners come first, and then the caravan's, each in order round it.
fn outlines(x: F64, y: F64, heading: F64, fold: F64) -> List<List<Point>> {
  (ball_x, ball_y) = (x - 1.1 * heading.cos(), y - 1.1 * heading.sin())
  [
    outline(x, y, heading, 3.6, -0.8, 0.9),
    outline(ball_x, ball_y, heading - fold, -1.2, -6.6, 1.15),
  ]
}

fn outline(x: F64, y: F64, angle: F64, front: F64, back: F64, side: F64) -> List<Point> {
  (cos, sin) = (angle.cos(), angle.sin())
  [(front, side), (back, side), (back, -side), (front, -side)].map(
    ((ahead, right)) => point(x + ahead * cos - right * sin, y + ahead * sin + right * cos)
  )
}

fn disc_meets(corners: [Point], center: Point, radius: F64) -> Bool {
  var is_inside = true
  for index, from in corners {
    edge = corners[(index + 1) % 4] - from
    along = (edge.dot(center - from) / edge.dot(edge)).clamp(0.0, 1.0)
    if (from + edge * along - center).length() <= radius { return true }
    if edge.cross(center - from) < 0.0 { is_inside = false }
  }

  is_inside
}

// The grids' odd spacings keep them off the very edges, where rounding would decide.
test "at any heading and fold, a hazard is touched just where a plain model says" (
  heading: u8,
  bend: i8,
) {
  rig = Rig { axle: point(20.0, -10.0), heading: F64(heading), fold: F64(bend) / 91.0 }
  bodies = outlines(20.0, -10.0, rig.heading, rig.fold)
  for x in -25..=25 {
    for y in -25..=25 {
      thing = Thing.all[(x + y).floor_mod(Thing.all.size)]
      at = rig.axle + point(F64(x), F64(y)) * 0.4013
      is_touched = field_with([Hazard { thing, at }]).obstacle_to(rig) == :hazard(0)
      expect is_touched == bodies.any(corners => disc_meets(corners, at, thing.radius))
    }
  }
}

test "and so is the hedge, on all four sides" (heading: u8, bend: i8) {
  for x in -25..=25 {
    for y in -25..=25 {
      axle = point(F64(x) * 2.713, F64(y) * 1.759)
      rig = Rig { axle, heading: F64(heading), fold: F64(bend) / 91.0 }
      is_outside = outlines(axle.x, axle.y, rig.heading, rig.fold)
        .any(corners => corners.any(corner => corner.x.abs() > 68.0 or corner.y.abs() > 44.0))
      expect (field_with([]).obstacle_to(rig) == :hedge) == is_outside
    }
  }
}
