// A wince, which starts at whatever the rig is about to hit and spreads outward in rings.
import math { tau }
import shading { Vec2, cos, smoothstep }
import ../rules/curve { foresight }
import ../rules/drive { Drive }
import ../rules/field { Obstacle, distance_to_hedge, touches }
import ../rules/geometry { Point, point }
import ./driver { tick_seconds }

const ring_speed: F32 = 7
const ring_spacing: F32 = 5.2

// `age` is in seconds. `urgency` goes from 0 to 1 as the bump draws near.
pub data Alarm { at: Vec2, age: F32, urgency: F32 }

// There's an alarm exactly when the curve would hit something, and it's at that thing. For the
// hedge, it's at the corner of the rig that would go deepest into it.
pub spec fn is_truthful(alarm: Alarm?, drive: Drive) -> Bool {
  obstacle = drive.wince() else return alarm is none
  raised = alarm else return false
  rig = drive.beyond_curve()
  if not touches(drive.site.field, rig, obstacle) { return false }
  match obstacle {
    :hazard(index) => identical(raised.at, drive.site.field.hazards[index].at.to_f32())
    :hedge => any corner in rig.corners() {
      identical(raised.at, corner.to_f32())
        and not any other in rig.corners() { distance_to_hedge(other) < distance_to_hedge(corner) }
    }
  }
}

// The alarm one tick later. Its rings start afresh if there's something new to hit.
pub fn raised_by(drive: Drive, before: Alarm?) -> Alarm? {
  claim is_truthful(result, drive)

  at = place_of(try drive.wince(), drive).to_f32()
  age: F32 = if before is some(alarm) and (alarm.at - at).length() < 1 {
    alarm.age + tick_seconds
  } else {
    0
  }

  Alarm { at, age, urgency: 1 - F32(drive.curve.rigs.size - 1) / F32(foresight(drive.curve.gear)) }
}

pub fn place_of(obstacle: Obstacle, drive: Drive) -> Point {
  match obstacle {
    :hazard(index) => drive.site.field.hazards[index].at
    // A step earlier, the closest corner may be one that's only sliding along the hedge.
    :hedge =>
      drive.beyond_curve().corners().min_by(distance_to_hedge) else panic("a rig has corners")
  }
}

// How hard someone at this place winces, from 0 to 1. The nearest never stop.
pub fn Alarm.strength_at(self, place: Vec2) -> F32 {
  distance = (place - @at).length()
  core = 1.9 + @urgency * 0.8
  behind_front = @age * ring_speed + core - distance
  rings =
    smoothstep(0.1, 0.75, cos(behind_front / ring_spacing * tau)) * smoothstep(-2, -1, behind_front)
  reach = 20 + @urgency * @urgency * 26
  max(smoothstep(core + 0.7, core, distance), rings * smoothstep(reach, reach * 0.1, distance))
}
