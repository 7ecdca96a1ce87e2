// Lays out sites. It drives a winding reverse across an empty field, puts the pitch where that
// ends, and then scatters hazards wherever the rig didn't go.
import math { pi }
import random { Rng }
import ./curve { Curve }
import ./field { Field, Hazard, Thing, bounds }
import ./geometry { Point, Rectangle, point }
import ./rig { Rig, Wheel, step_length }
import ./site { Site }
import ./steering

pub const pitch_length = 7.4
pub const pitch_width = 4.0

// The flag is this far behind the middle of the pitch.
pub const flag_setback = 4.3

const tent_count = 34

// Sites get harder up to this number, and after it they're only different.
const hardest = 5

// The same number always gives the same site.
pub fn plan(number: Size) -> Site {
  var rng = random.new(number)
  loop {
    if propose(edit rng, min(number, hardest)) is some(site) { return site }
  }
}

// Returns none if the route that it drew doesn't suit the field.
fn propose(edit rng: Rng, difficulty: Size) -> Site? {
  heading = F64(rng.below(2)) * pi + spread(edit rng, 0.6)
  var route = try centered_route(heading, choose_bends(edit rng, difficulty))
  pitch = Rectangle { ..route.end().caravan(), length: pitch_length, width: pitch_width }
  flagpole = Hazard { thing: :flagpole, at: pitch.place(-flag_setback, 0.0) }
  var field = Field { hazards: [flagpole], pitch }
  scatter_hazards(edit field, edit rng, route, difficulty)

  // Every site opens with a wince, which shows a new player what to look for.
  if Curve(field, route.rigs[0], 0, :reverse).outcome is not :bump(_) { return none }
  route.wheels.truncate(try route.rigs.find_where(rig => field.is_parked(rig)))
  Site.checked(field, route.rigs[0], route.wheels)
}

// A random number from -limit to limit.
fn spread(edit rng: Rng, limit: F64) -> F64 { (rng.float() * 2.0 - 1.0) * limit }

// ## The route

data Bend { fold: F64, meters: F64 }

// `rigs` has the start, and then one more for each wheel.
data Route { rigs: List<Rig>, wheels: List<Wheel> = [] }

fn Route.end(self) -> Rig { @rigs[@rigs.size - 1] }

// The bends go left and right in turn, and a straight at the end lines the caravan up.
fn choose_bends(edit rng: Rng, difficulty: Size) -> List<Bend> {
  var bends: List<Bend> = [Bend { fold: 0.0, meters: 3.0 }]
  var side = if rng.chance(0.5) { 1.0 } else { -1.0 }
  for _ in 0..1 + (difficulty + 1) / 2 {
    sharpness = 0.24 + F64(difficulty) * 0.035 + rng.float() * 0.1
    bends.push(Bend { fold: side * sharpness, meters: 11.0 + rng.float() * 8.0 })
    bends.push(Bend { fold: 0.0, meters: 3.0 + rng.float() * 3.0 })
    side = -side
  }

  bends + [Bend { fold: 0.0, meters: 12.0 }]
}

fn drive_bends(start: Rig, bends: [Bend]) -> Route {
  var route = Route { rigs: [start] }, wanted = 0.0
  for bend in bends {
    for _ in 0..(bend.meters / step_length).to_int_clamped() {
      // Changing the aim gradually keeps the wheel to a speed that a person could match.
      wanted += (bend.fold - wanted).clamp(-0.004, 0.004)
      wheel = steering.wheel_for_fold(route.end(), wanted)
      route.wheels.push(wheel)
      route.rigs.push(route.end().rolled(wheel, :reverse))
    }
  }

  route
}

// Returns none if the route comes near the hedge, even in the middle of the field.
fn centered_route(heading: F64, bends: [Bend]) -> Route? {
  trial = drive_bends(Rig { axle: Point.zero(), heading }, bends)
  route = drive_bends(Rig { axle: trial.end().caravan().center * -0.5, heading }, bends)
  middle = Rectangle { ..bounds, length: bounds.length - 24.0, width: bounds.width - 24.0 }
  if route.rigs.all(rig => middle.contains(rig.caravan())) { route } else { none }
}

// ## The hazards

// The ground that's left clear for the route. `room` is the margin for error on each side.
data Lane { footprints: List<(Rectangle, Rectangle)>, room: F64 }

fn Lane.new(route: Route, room: F64) -> Lane {
  // There's always room to pull forward from the start.
  run_up = Rectangle { ..route.rigs[0].car(), length: 20.0 }
  var footprints: List<(Rectangle, Rectangle)> = [(run_up, route.rigs[0].caravan())]
  for index in 0..route.rigs.size by 20 {
    footprints.push((route.rigs[index].car(), route.rigs[index].caravan()))
  }

  Lane { footprints, room }
}

fn scatter_hazards(edit field: Field, edit rng: Rng, route: Route, difficulty: Size) {
  // Tents stand well back, so that the crowd has somewhere to go.
  avenue = Lane(route, 5.0)
  while field.hazards.size <= tent_count {
    add_if_room(edit field, Hazard { thing: :tent, at: anywhere(edit rng) }, avenue)
  }

  lane = Lane(route, 1.9 - F64(difficulty) * 0.2)
  straight_behind = route.rigs[0].caravan().place(-16.0, spread(edit rng, 1.2))
  add_if_room(edit field, clutter_at(edit rng, straight_behind), lane)
  for _ in 0..route.rigs.size * (6 + difficulty) / 100 {
    beside = route.rigs[rng.below(route.rigs.size)].caravan().place(0.0, spread(edit rng, 7.0))
    add_if_room(edit field, clutter_at(edit rng, beside), lane)
  }

  for _ in 0..110 {
    add_if_room(edit field, clutter_at(edit rng, anywhere(edit rng)), lane)
  }
}

fn anywhere(edit rng: Rng) -> Point {
  point(spread(edit rng, bounds.length / 2.0 - 4.0), spread(edit rng, bounds.width / 2.0 - 4.0))
}

const clutter: [Thing; _] = [:peg, :peg, :tap, :tap, :barbecue, :barbecue, :gnome]

fn clutter_at(edit rng: Rng, at: Point) -> Hazard {
  Hazard { thing: clutter[rng.below(clutter.size)], at }
}

fn add_if_room(edit field: Field, hazard: Hazard, lane: Lane) {
  reach = hazard.thing.radius + lane.room
  if field.pitch.distance_to(hazard.at) < reach { return }
  if field.hazards.any(other => (other.at - hazard.at).length() < reach + other.thing.radius) {
    return
  }

  if lane.footprints.any(((car, caravan)) => hazard.gap(car, caravan) < lane.room) { return }
  field.hazards.push(hazard)
}
