// Goes between places in the field, in meters, and where they show in the window, in pixels.
import ../rules/geometry { Point }
import ./camera { Camera }
import ./layout { Area }

// `size` is the window's.
pub data Viewport { camera: Camera, size: Point }

pub fn Viewport.pixel_of(self, place: Point) -> Point {
  @camera.in_window(place, @size.x / @size.y) * @size
}

pub fn Viewport.place_at(self, pixel: Point) -> Point {
  @camera.center + (pixel / @size - 0.5) * @camera.visible_size(@size.x / @size.y)
}

// The part of the window that shows some places, and this many meters round them.
pub fn Viewport.area_round(self, places: [Point], meters: F64) -> Area {
  var low = places[0], high = low
  for place in places { (low, high) = (low.min(place), high.max(place)) }
  Area { low: @pixel_of(low - meters), high: @pixel_of(high + meters) }
}
