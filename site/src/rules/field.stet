// A field has a hedge round it, a pitch to park on, and things to hit on the way there.
import ./geometry { Point, Rectangle, point }
import ./rig { Gear, Rig, Wheel }

// Everything inside the hedge.
pub const bounds = Rectangle {
  center: Point.zero(),
  forward: point(1.0, 0.0),
  length: 136.0,
  width: 88.0,
}

pub table Thing | radius: F64 {
  peg           | 0.2
  tap           | 0.35
  barbecue      | 0.5
  gnome         | 0.3
  flagpole      | 0.15
  tent          | 1.9
}

pub data Hazard { thing: Thing, at: Point }

// How much room there is between a hazard and the rig. It's negative if they overlap.
pub fn Hazard.gap(self, car: Rectangle, caravan: Rectangle) -> F64 {
  min(car.distance_to(@at), caravan.distance_to(@at)) - @thing.radius
}

// A hazard is given by its position in the field's list.
pub type Obstacle = hazard(Size) | hedge

// What comes of a step, or of many.
pub type Outcome = rolling | bump(Obstacle) | jackknife | parked

pub data Step { rig: Rig, outcome: Outcome }

pub data Field { hazards: List<Hazard>, pitch: Rectangle }

pub spec fn has_room_for(field: Field, rig: Rig) -> Bool {
  bounds.contains(rig.car())
    and bounds.contains(rig.caravan())
    and every hazard in field.hazards { hazard.gap(rig.car(), rig.caravan()) > 0.0 }
}

pub spec fn touches(field: Field, rig: Rig, obstacle: Obstacle) -> Bool {
  match obstacle {
    :hazard(index) =>
      index < field.hazards.size and not (field.hazards[index].gap(rig.car(), rig.caravan()) > 0.0)
    :hedge => not (bounds.contains(rig.car()) and bounds.contains(rig.caravan()))
  }
}

// What the rig would be touching, if it stood there.
pub fn Field.obstacle_to(self, rig: Rig) -> Obstacle? {
  claim (result is none) == has_room_for(self, rig)
  claim if result is some(obstacle) { touches(self, rig, obstacle) }

  (car, caravan) = (rig.car(), rig.caravan())
  for index, hazard in @hazards {
    is_clear = hazard.gap(car, caravan) > 0.0
    if not is_clear { return :hazard(index) }
  }

  if bounds.contains(car) and bounds.contains(caravan) { none } else { :hedge }
}

// The rig has got clear of something once there's this much room between them.
const clearance = 0.5

pub fn Field.is_clear_of(self, rig: Rig, obstacle: Obstacle) -> Bool {
  match obstacle {
    :hazard(index) => @hazards[index].gap(rig.car(), rig.caravan()) > clearance
    :hedge => rig.corners().all(corner => distance_to_hedge(corner) > clearance)
  }
}

// It's negative for a place that's in the hedge, or beyond it.
pub fn distance_to_hedge(place: Point) -> F64 {
  min(bounds.length / 2.0 - place.x.abs(), bounds.width / 2.0 - place.y.abs())
}

// The whole caravan has to be on the pitch, with its tail toward the flag.
pub fn Field.is_parked(self, rig: Rig) -> Bool {
  @pitch.contains(rig.caravan()) and @pitch.forward.dot(rig.caravan().forward) > 0.0
}

// Tries one step. If that would hit something or fold too far, the rig stays where it is.
pub fn Field.step(self, rig: Rig, wheel: Wheel, gear: Gear) -> Step {
  spec tried = rig.rolled(wheel, gear)
  claim (result.outcome is :bump(_)) == not has_room_for(self, tried)
  claim match result.outcome {
    :bump(obstacle) => touches(self, tried, obstacle)
    :jackknife => tried.is_jackknifed()
    :parked => gear == :reverse and @is_parked(tried)
    :rolling => gear == :forward or not @is_parked(tried)
  }

  claim identical(result.rig, if result.outcome is :rolling | :parked { tried } else { rig })

  next = rig.rolled(wheel, gear)
  if @obstacle_to(next) is some(obstacle) { return Step { rig, outcome: :bump(obstacle) } }
  if next.is_jackknifed() { return Step { rig, outcome: :jackknife } }
  Step {
    rig: next,
    outcome: if gear == :reverse and @is_parked(next) { :parked } else { :rolling },
  }
}
