import ../rules/geometry { point }

// It shows 40 meters by 20, at 10 pixels to the meter.
const wide = Viewport {
  camera: Camera { center: point(5.0, 5.0), size: point(20.0, 20.0) },
  size: point(400.0, 200.0),
}

test "a place shows at a pixel, and that pixel shows the place" {
  expect wide.pixel_of(point(15.0, 0.0)) == point(300.0, 50.0)
  expect wide.place_at(point(300.0, 50.0)) == point(15.0, 0.0)
}

test "an area holds all of its places, and the margin round them" {
  area = wide.area_round([point(10.0, 2.5), point(0.0, 7.5)], 2.5)
  expect area == Area { low: point(125.0, 50.0), high: point(275.0, 150.0) }
}
