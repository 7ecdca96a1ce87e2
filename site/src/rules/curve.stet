// The present curve is where the rig would go if it reversed with the wheel held still.
import ./field { Field, Outcome }
import ./rig { Gear, Rig, Wheel }

// The crowd looks this many steps ahead, which is 15 meters.
pub const foresight = 500

// What would come of driving for this many steps. It's the plain definition that the crowd is
// held to.
pub spec fn outcome_of_holding(
  field: Field,
  rig: Rig,
  wheel: Wheel,
  gear: Gear,
  steps: Int,
) -> Outcome {
  if steps <= 0 { return :rolling }
  step = field.step(rig, wheel, gear)
  if step.outcome != :rolling { return step.outcome }
  outcome_of_holding(field, step.rig, wheel, gear, steps - 1)
}

// `rigs` begins with where the rig is now, and has one more for each step that was tried.
pub data Curve { rigs: List<Rig>, outcome: Outcome } where rigs.size >= 1

pub fn Curve.new(field: Field, start: Rig, wheel: Wheel) -> Curve {
  claim result.outcome == outcome_of_holding(field, start, wheel, :reverse, foresight)

  var rigs: List<Rig> = [start], rig = start
  for _ in 0..foresight {
    step = field.step(rig, wheel, :reverse)
    rig = step.rig
    rigs.push(rig)
    if step.outcome != :rolling { return Curve { rigs, outcome: step.outcome } }
  }

  Curve { rigs, outcome: :rolling }
}

pub fn Curve.end(self) -> Rig { @rigs[@rigs.size - 1] }
