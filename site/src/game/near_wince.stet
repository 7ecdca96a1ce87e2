// Decides what's too near the middle of a wince.
import ./alarm { Alarm, wince_margin }
import ./layout { Area }
import ./viewport { Viewport }

// Anything that's put here has to fade.
pub fn reserved_areas(alarm: Alarm?, viewport: Viewport) -> List<Area> {
  if alarm is some(raised) { [viewport.area_round([raised.at.to_f64()], wince_margin)] } else { [] }
}
