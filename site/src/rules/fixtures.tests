// Small sites and plain moves, for tests of the rules and of the game.
import ./field { Field, Hazard }
import ./geometry { Point, Rectangle, point }
import ./move { Move, Pedals }
import ./rig { Rig }
import ./site { Site }

// It faces along x. The car's nose is at x = 3.6, and the caravan's tail at x = -7.7.
pub const straight_rig = Rig { axle: Point.zero(), heading: 0.0 }

// The pitch is straight behind that rig, which is parked on it after 29 meters.
pub fn field_with(take hazards: List<Hazard>) -> Field {
  pitch = Rectangle { center: point(-35.0, 0.0), forward: point(1.0, 0.0), length: 7.4, width: 4.0 }
  Field { hazards, pitch }
}

pub fn tap_at(x: F64, y: F64) -> Hazard { Hazard { thing: :tap, at: point(x, y) } }

pub fn tent_at(x: F64, y: F64) -> Hazard { Hazard { thing: :tent, at: point(x, y) } }

pub fn site_with(take hazards: List<Hazard>) -> Site {
  Site.checked(field_with(hazards), straight_rig, List.filled(967, 0))
    else panic("the way is blocked")
}

// Taps stand close round the rig, so that almost any drive keeps bumping.
pub fn boxed_in_site() -> Site {
  site_with([tap_at(4.2, 0.0), tap_at(3.3, 1.3), tap_at(3.3, -1.3), tap_at(-7.0, 1.6)])
}

// The same straight reverse, with this much room between the caravan's right side and the hedge.
pub fn site_along_hedge(room: F64) -> Site {
  start = Rig { axle: point(0.0, 44.0 - 1.15 - room), heading: 0.0 }
  var field = field_with([])
  field.pitch.center += start.axle
  Site.checked(field, start, List.filled(967, 0)) else panic("the way is blocked")
}

// The pitch is round a short bend, which leaves the ground straight behind free for hazards.
pub fn site_from(start: Rig, take hazards: List<Hazard>) -> Site {
  var rigs: List<Rig> = [start]
  for index in 0..200 { rigs.push(rigs[index].rolled(150, :reverse)) }
  field = Field { hazards, pitch: Rectangle { ..rigs[200].caravan(), length: 7.4, width: 4.0 } }
  steps = rigs.find_where(rig => field.is_parked(rig)) else panic("the last one is parked")
  Site.checked(field, start, List.filled(steps, 150)) else panic("the way is blocked")
}

pub fn steps(count: Size, pedals: Pedals) -> List<Move> {
  List.filled(count, Move { pedals, is_step_due: true })
}
