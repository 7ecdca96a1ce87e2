// The view from overhead, which glides toward whatever it's asked to show.
import ../rules/field { bounds }
import ../rules/geometry { Point, direction, point }
import ../rules/rig { Gear, Rig, car_length }
import ./driver { tick_seconds }
import ./layout { Area, Layout }

// Nothing could be made out in fewer pixels than this.
const least_clearing = point(40.0, 40.0)

// A part of the field, all of which shows in a window of any shape. `shake` is in meters.
pub data Camera { center: Point, size: Point, shake: F64 = 0.0 }

pub fn Camera.whole_field() -> Camera {
  Camera { center: bounds.center, size: point(bounds.length + 8.0, bounds.width + 8.0) }
}

// Shows the rig, and as far as the crowd can foresee in this gear. In reverse that only just fits,
// from a tent beside the car's nose to one at the curve's end, with the view trailing by a meter.
pub fn Camera.following(rig: Rig, gear: Gear) -> Camera {
  center = match gear {
    :reverse => rig.caravan().place(-5.4, 0.0)
    :forward => rig.car().place(car_length / 2.0, 0.0)
  }

  Camera { center, size: point(32.0, 32.0) }
}

// Shows the rig and everywhere that it has stood, with 8 meters round its axles for the bodywork
// and the flag.
pub fn Camera.surveying(rig: Rig, marks: [Rig]) -> Camera {
  var low = rig.axle.min(rig.caravan_axle()), high = rig.axle.max(rig.caravan_axle())
  for mark in marks {
    low = low.min(mark.axle).min(mark.caravan_axle())
    high = high.max(mark.axle).max(mark.caravan_axle())
  }

  Camera { center: (low + high) / 2.0, size: high - low + 16.0 }
}

// Shows the same ground in a clear part of the window, if there is one. It's the part that shows it
// largest, unless one that's nearer the middle does almost as well.
pub fn Camera.clear_of_covers(self, layout: Layout) -> Camera {
  clearing = layout.clearings(least_clearing).min_by(area => {
    off_center = (area.center() - layout.window.center()) / layout.window.size()
    @meters_per_pixel(area) * (1.0 + off_center.length())
  }) else return self

  scale = @meters_per_pixel(clearing)
  Camera {
    center: @center + (layout.window.center() - clearing.center()) * scale,
    size: layout.window.size() * scale,
  }
}

fn Camera.meters_per_pixel(self, area: Area) -> F64 { (@size / area.size()).max_abs_component() }

pub fn Camera.glide_toward(edit self, goal: Camera) {
  @center = @center.mix(goal.center, tick_seconds * 1.6)
  @size = @size.mix(goal.size, tick_seconds * 1.6)
  @center += direction(@shake * 130.0) * @shake
  @shake = max(@shake - tick_seconds, 0.0)
}

// `aspect` is the window's width over its height.
pub fn Camera.visible_size(self, aspect: F64) -> Point {
  point(aspect, 1.0) * max(@size.y, @size.x / aspect)
}

// Where a place shows, from (0, 0) at the window's top left to (1, 1).
pub fn Camera.in_window(self, place: Point, aspect: F64) -> Point {
  (place - @center) / @visible_size(aspect) + 0.5
}

test "a wide window shows more at the sides, and a tall one more above and below" {
  camera = Camera { center: point(5.0, 5.0), size: point(20.0, 20.0) }
  expect camera.in_window(point(15.0, 15.0), 2.0) == point(0.75, 1.0)
  expect camera.in_window(point(15.0, 15.0), 0.5) == point(1.0, 0.75)
}
