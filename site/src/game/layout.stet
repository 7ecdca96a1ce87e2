// What covers which parts of the window, and where there's room for something more. Everything here
// is in pixels from the window's top left corner.
import ../rules/geometry { Point, point }

// Things are placed with this much to spare, so that rounding can't make them touch.
const slack = 0.01

// An upright box, by its top left and bottom right corners.
pub data Area { low: Point, high: Point }

pub fn Area.around(center: Point, size: Point) -> Area {
  Area { low: center - size / 2.0, high: center + size / 2.0 }
}

pub fn Area.center(self) -> Point { (@low + @high) / 2.0 }

pub fn Area.size(self) -> Point { @high - @low }

pub fn Area.contains(self, inner: Area) -> Bool {
  @low.x <= inner.low.x
    and inner.high.x <= @high.x
    and @low.y <= inner.low.y
    and inner.high.y <= @high.y
}

pub fn Area.misses(self, other: Area) -> Bool {
  @high.x <= other.low.x
    or other.high.x <= @low.x
    or @high.y <= other.low.y
    or other.high.y <= @low.y
}

fn Area.has_room_for(self, size: Point) -> Bool { @size().x >= size.x and @size().y >= size.y }

// What's left of it on each side of a cover. The parts overlap at the corners, and may be empty.
fn Area.parts_beside(self, cover: Area) -> [Area; 4] {
  [
    Area { low: @low, high: point(cover.low.x, @high.y) },
    Area { low: @low, high: point(@high.x, cover.low.y) },
    Area { low: point(cover.high.x, @low.y), high: @high },
    Area { low: point(@low.x, cover.high.y), high: @high },
  ]
}

pub data Circle { center: Point, radius: F64 }

pub fn Circle.overlaps(self, area: Area) -> Bool {
  (@center - @center.max(area.low).min(area.high)).length() < @radius
}

pub data Layout { window: Area, covers: List<Area> = [] }

pub fn Layout.new(size: Point, take covers: List<Area> = []) -> Layout {
  Layout { window: Area { low: Point.zero(), high: size }, covers }
}

pub fn Layout.with_covers(self, more: [Area]) -> Layout {
  Layout { window: @window, covers: @covers + more }
}

// Whether all of an area is in the window, with nothing over it.
pub fn Layout.is_clear(self, area: Area) -> Bool {
  @window.contains(area) and @covers.all(cover => cover.misses(area))
}

// The clear areas that are at least this size, and can't be made any wider or taller.
pub fn Layout.clearings(self, least: Point) -> List<Area> {
  var clearings = [@window].filter(window => window.has_room_for(least))
  for cover in @covers {
    parts =
      clearings.filter(area => not area.misses(cover)).flat_map(area => area.parts_beside(cover))
    clearings.retain(area => area.misses(cover))
    for part in parts {
      if not part.has_room_for(least) or clearings.any(area => area.contains(part)) { continue }
      clearings.retain(area => not part.contains(area))
      clearings.push(part)
    }
  }

  clearings
}

// The nearest place that an area can be moved to, and be clear.
pub fn Layout.room_for(self, wanted: Area) -> Area? {
  claim if result is some(area) { @is_clear(area) }

  reach = wanted.size() / 2.0 + slack
  centers = @clearings(reach * 2.0)
    .map(area => wanted.center().max(area.low + reach).min(area.high - reach))
  nearest = try centers.min_by(center => (center - wanted.center()).length())
  moved = Area.around(nearest, wanted.size())
  if @is_clear(moved) { moved } else { none }
}
