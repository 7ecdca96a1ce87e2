import ../rules/geometry { direction }
import ./samples { layouts }

test "wherever the pitch is, it's in plain sight, or else the pointer is and aims at it" {
  layout = layouts[each(0..layouts.size)]
  var pitches = 0, pointers = 0
  for x in -20..=60 {
    for y in -20..=60 {
      pitch = point(F64(x), F64(y)) / 40.0 * layout.window.size()
      if pointer_to(pitch, layout) is some(pointer) {
        expect layout.is_clear(pointer.area)
        way = (pitch - pointer.area.center()).normalize_or_zero()
        expect way.dot(direction(pointer.degrees.to_radians())) > 0.999
        pointers += 1
      } else {
        pitches += 1
      }
    }
  }

  expect pitches > 500 and pointers > 500
}
