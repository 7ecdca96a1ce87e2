const upright = Rectangle {
  center: point(10.0, 20.0),
  forward: point(0.0, 1.0),
  length: 6.0,
  width: 2.0,
}

expect upright.distance_to(point(10.5, 22.5)) == 0.0
expect upright.distance_to(point(13.0, 20.0)) == 2.0
expect upright.distance_to(point(6.0, 13.0)) == 5.0

expect upright.corners()
  == [point(9.0, 23.0), point(9.0, 17.0), point(11.0, 17.0), point(11.0, 23.0)]

test "a rectangle contains another just when it has all its corners" (x: i8, y: i8, angle: u8) {
  center = upright.center + point(F64(x) / 151.0, F64(y) / 41.0)
  inner = Rectangle { center, forward: direction(F64(angle)), length: 1.7, width: 0.7 }
  expect upright.contains(inner)
    == inner.corners().all(corner => upright.distance_to(corner) == 0.0)
}
