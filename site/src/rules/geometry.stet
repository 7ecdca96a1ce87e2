// Places and shapes on the ground. Lengths are in meters, x runs right and y runs down, so an angle
// that grows turns clockwise.
import vectors

pub type Point = vectors.Vec2<F64>

pub fn point(x: F64, y: F64) -> Point { Point { x, y } }

pub fn direction(angle: F64) -> Point { point(angle.cos(), angle.sin()) }

// `forward` is one meter long, and points along the rectangle's length.
pub data Rectangle { center: Point, forward: Point, length: F64, width: F64 }

// How far a place is ahead of the center (x), and to its right (y).
fn Rectangle.offset_of(self, place: Point) -> Point {
  from_center = place - @center
  point(@forward.dot(from_center), @forward.cross(from_center))
}

pub fn Rectangle.place(self, ahead: F64, right: F64) -> Point {
  @center + point(ahead, right).rotate(@forward)
}

// The distance is zero for a place inside.
pub fn Rectangle.distance_to(self, place: Point) -> F64 {
  (@offset_of(place).abs() - point(@length, @width) / 2.0).max(Point.zero()).length()
}

// The corners run clockwise from the front right.
pub fn Rectangle.corners(self) -> [Point; 4] {
  (ahead, right) = (@length / 2.0, @width / 2.0)
  [@place(ahead, right), @place(-ahead, right), @place(-ahead, -right), @place(ahead, -right)]
}

pub fn Rectangle.contains(self, inner: Rectangle) -> Bool {
  (along, across) = (@forward.dot(inner.forward).abs(), @forward.cross(inner.forward).abs())
  span = point(along, across) * inner.length + point(across, along) * inner.width
  reach = @offset_of(inner.center).abs() + span / 2.0
  reach.x <= @length / 2.0 and reach.y <= @width / 2.0
}
