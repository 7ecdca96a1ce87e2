import ../rules/geometry { direction }
import ./sample_layouts { layouts }

test "wherever the pitch is, it's in plain sight, or else the pointer is and aims at it" {
  layout = layouts[each(0..layouts.size)]
  var pitches = 0, pointers = 0
  for x in -20..=60 {
    for y in -20..=60 {
      pitch = point(F64(x), F64(y)) / 40.0 * layout.window.size()
      if pointer_to(pitch, layout) is some(pointer) {
        expect layout.is_clear(pointer.area)
        way = (pitch - pointer.area.center()).normalize_or_zero()
        expect way.dot(direction(pointer.degrees.to_radians())) > 0.999
        pointers += 1
      } else {
        pitches += 1
      }
    }
  }

  expect pitches > 500 and pointers > 500
}

test "the pointer keeps off a wince, where it would have to fade" {
  set_time_limit(4m)
  var game = Game(each(1, 2)), near_misses = 0
  game.hand_to_warden()
  for _ in 0..15 * 60 {
    game.tick()
    for layout in layouts {
      game.layout = layout
      (some(alarm), some(pointer)) = (game.alarm, pointer_in(game)) else continue
      (low, high) =
        (game.viewport().place_at(pointer.area.low), game.viewport().place_at(pointer.area.high))
      middle = alarm.at.to_f64()
      meters = (middle - middle.max(low).min(high)).length()
      expect meters >= 1.5 and game.layout.is_clear(pointer.area)
      if meters < 5.0 { near_misses += 1 }
    }
  }

  expect near_misses > 0
}
