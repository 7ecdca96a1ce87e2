// The pointer, which stands in for the pitch while that's hidden, or out of sight or nearly so.
import ../rules/geometry { Point, point }
import ./game { Game }
import ./layout { Area, Layout }
import ./near_wince

// It's 54 pixels across in style.css, and needs this much room for its tip to point any way.
const pointer_size = point(82.0, 82.0)

// `degrees` is the way to the pitch, clockwise from the right.
pub data Pointer { area: Area, degrees: F64 }

// The part of the pitch that has to be in plain sight, given the pixel at its middle.
pub fn middle_of_pitch(pitch: Point) -> Area { Area.around(pitch, point(32.0, 32.0)) }

pub fn pointer_in(game: Game) -> Pointer? {
  // Until you park, there's a pointer unless the pitch is in plain sight.
  spec middle = middle_of_pitch(game.viewport().pixel_of(game.drive.site.field.pitch.center))
  claim game.drive.is_parked() or result is not none or game.layout.is_clear(middle)

  if game.drive.is_parked() { return none }
  viewport = game.viewport()
  pitch = viewport.pixel_of(game.drive.site.field.pitch.center)
  pointer_to(pitch, game.layout, near_wince.reserved_areas(game.alarm, viewport))
}

// It keeps off `reserved`, as well as the layout's covers.
fn pointer_to(pitch: Point, layout: Layout, reserved: [Area] = []) -> Pointer? {
  claim if result is none { layout.is_clear(middle_of_pitch(pitch)) }

  (middle, size) = (layout.window.center(), layout.window.size())
  from_middle = (pitch - middle) / size
  if from_middle.max_abs_component() <= 0.43 and layout.is_clear(middle_of_pitch(pitch)) {
    return none
  }

  to_oval = (pitch - middle) / max((from_middle / point(0.41, 0.26)).length(), 1.0)
  area = find_room(layout.with_covers(reserved), to_oval)
  way = pitch - area.center()
  Pointer { area, degrees: way.y.atan2(way.x).to_degrees() }
}

// It stays in line with the pitch if it can, but comes only halfway in, since the rig is there.
fn find_room(layout: Layout, from_middle: Point) -> Area {
  middle = layout.window.center()
  for share in reverse 200..=400 {
    area = Area.around(middle + from_middle * (F64(share) / 400.0), pointer_size)
    if layout.is_clear(area) { return area }
  }

  // In a window that's too small to have any room, part of a pointer is better than none.
  wanted = Area.around(middle + from_middle, pointer_size)
  layout.room_for(wanted) else wanted
}
