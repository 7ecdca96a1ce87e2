// The ground that everyone keeps off, however the rig moves. It's the triangle between the car's
// nose, the tow ball and the caravan's tail, with a margin all round. That shape is convex, so
// stepping out of one side can't put anyone into another, and nobody is caught in a jackknife.
import shading { Vec2 }
import ../picture/paint { nearest_on_line }
import ../rules/rig { Rig, car_length, caravan_length }

// Half a caravan, and a little more than half a person.
const margin: F32 = 1.65

pub data Berth { nose: Vec2, tow_ball: Vec2, tail: Vec2 }

pub fn Berth.new(rig: Rig) -> Berth {
  Berth {
    nose: rig.car().place(car_length / 2.0 - 0.7, 0.0).to_f32(),
    tow_ball: rig.tow_ball().to_f32(),
    tail: rig.caravan().place(0.4 - caravan_length / 2.0, 0.0).to_f32(),
  }
}

// The nearest place that's outside the berth.
pub fn Berth.clear_of(self, place: Vec2) -> Vec2 {
  edge = @nearest_edge(place)
  is_enclosed = @encloses(place)
  gap = (place - edge).length()
  if gap >= margin and not is_enclosed { return place }

  // Someone who's right on an edge has no nearest way out, so they go off the end.
  if gap < 0.001 {
    return @tail + (@tail - @tow_ball).normalize_or_zero() * margin
  }

  edge + (place - edge) * (if is_enclosed { -margin / gap } else { margin / gap })
}

fn Berth.nearest_edge(self, place: Vec2) -> Vec2 {
  on_car = nearest_on_line(place, @nose, @tow_ball)
  on_caravan = nearest_on_line(place, @tow_ball, @tail)
  nearer(place, nearer(place, on_car, on_caravan), nearest_on_line(place, @tail, @nose))
}

fn nearer(place: Vec2, a: Vec2, b: Vec2) -> Vec2 {
  if (a - place).length_squared() < (b - place).length_squared() { a } else { b }
}

// A place is in a triangle if it's on the same side of each edge. A straight rig's triangle is
// flat, so that rounding could decide that for anyone in line with it, and the last test rules out
// those who are beyond its ends.
fn Berth.encloses(self, place: Vec2) -> Bool {
  (a, b, c) = (@nose - place, @tow_ball - place, @tail - place)
  a.cross(b) * b.cross(c) > 0 and b.cross(c) * c.cross(a) > 0 and a.dot(c) < 0
}
