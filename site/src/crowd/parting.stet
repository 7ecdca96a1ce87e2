// The parting is the ground that people give up, because they reckon that the rig will need it.
import shading { Vec2, exp }
import ../picture/paint { nearest_on_line }
import ../rules/drive { Drive }
import ../rules/field { Hazard }
import ../rules/geometry { Rectangle }
import ../rules/rig { Rig, footprints }

// A strip of ground with round ends. A parting is made of many, which overlap.
pub data Strip { from: Vec2, to: Vec2, radius: F32 }

// Nobody who is farther than this from the caravan has to move.
pub const reach: F32 = 25

const elbow_room = 0.5
const steps_between_strips = 30

// The parting stops this many steps short of a bump, so that what's there stays hidden.
const steps_kept_covered = 45

pub fn along_curve(drive: Drive) -> List<Strip> {
  rigs = drive.curve.rigs
  covered = if drive.wince() is none { 0 } else { steps_kept_covered }
  footprints(rigs[..max(rigs.size - covered, 1)], steps_between_strips).map(strip_under)
}

// People stand back in a ring to inspect whatever has been knocked.
pub fn around_damage(drive: Drive) -> List<Strip> {
  drive.knocked().map(hazard => strip_around(hazard, 1.1))
}

// Nobody sits on the tyre tracks, or on the things that they only just missed.
pub fn along_trail(drive: Drive, marks: [Rig]) -> List<Strip> {
  bodies = footprints(marks, 4)
  near_misses =
    drive.site.field.hazards.filter(hazard => bodies.any(body => body.distance_to(hazard.at) < 5.0))
  bodies.map(strip_under) + near_misses.map(hazard => strip_around(hazard, 0.5))
}

fn strip_around(hazard: Hazard, radius: F32) -> Strip {
  Strip { from: hazard.at.to_f32(), to: hazard.at.to_f32(), radius }
}

fn strip_under(body: Rectangle) -> Strip {
  ahead = body.length / 2.0 - 0.7
  Strip {
    from: body.place(ahead, 0.0).to_f32(),
    to: body.place(-ahead, 0.0).to_f32(),
    radius: F32(body.width / 2.0 + elbow_room),
  }
}

// The people from this deep inside the parting squeeze in among those who are this near it.
const usual_depth: F32 = 2
const squeezed_depth: F32 = 3.5

// Where someone goes to make way. Their neighbors shuffle back too, so nobody piles up at the edge.
pub fn make_way(home: Vec2, strips: [Strip]) -> Vec2 {
  edge = nearest_edge(home, strips)
  if edge.distance >= squeezed_depth { return home }
  wanted = max(edge.distance + usual_depth, 0) * squeezed_depth / (usual_depth + squeezed_depth)
  var place = home + edge.outward * (wanted - edge.distance)

  // The way out of one strip may lead into another.
  for _ in 0..5 {
    next = nearest_edge(place, strips)
    if next.distance >= wanted - 0.05 { break }
    place += (edge.outward * 0.7 + next.outward).normalize_or_zero() * (wanted - next.distance)
  }

  place
}

// `distance` is negative inside the parting.
data Edge { distance: F32, outward: Vec2 }

// All the nearby strips have a say in which way is out, so that it changes smoothly between them.
fn nearest_edge(place: Vec2, strips: [Strip]) -> Edge {
  var nearest: F32 = 1000, outward = Vec2.zero()
  for strip in strips {
    away = place - nearest_on_line(place, strip.from, strip.to)
    distance = away.length() - strip.radius
    nearest = min(nearest, distance)
    outward += away * exp(-2 * distance)
  }

  Edge { distance: nearest, outward: outward.normalize_or_zero() }
}
