// The present curve is where the rig would go in one gear, with the wheel held still.
import ./field { Field, Outcome, touches }
import ./rig { Gear, Rig, Wheel }

// The crowd looks this many steps along the curve, which is 15 meters in reverse and 6 forward.
pub table foresight(gear: Gear) -> Int {
  :reverse => 500
  :forward => 200
}

// What would come of driving for this many steps. It's the plain definition that the crowd is
// held to.
pub spec fn outcome_of_holding(
  field: Field,
  rig: Rig,
  wheel: Wheel,
  gear: Gear,
  steps: Int,
) -> Outcome {
  if steps <= 0 { return :rolling }
  step = field.step(rig, wheel, gear)
  if step.outcome != :rolling { return step.outcome }
  outcome_of_holding(field, step.rig, wheel, gear, steps - 1)
}

// `rigs` begins with where the rig is now, and has one more for each step that was tried.
pub data Curve { gear: Gear, rigs: List<Rig>, outcome: Outcome } where rigs.size >= 1

// Whether a curve's rigs are the ones that holding the wheel would pass through, all the way to
// its outcome. The parting is laid along them.
pub spec fn traces(curve: Curve, field: Field, start: Rig, wheel: Wheel) -> Bool {
  identical(curve.rigs[0], start)
    and (every index in 1..curve.rigs.size {
      identical(curve.rigs[index], field.step(curve.rigs[index - 1], wheel, curve.gear).rig)
    })
    and (every index in 1..curve.rigs.size {
      field.step(curve.rigs[index - 1], wheel, curve.gear).outcome
        == if index == curve.rigs.size - 1 { curve.outcome } else { :rolling }
    })
    and 2 <= curve.rigs.size <= foresight(curve.gear) + 1
    and match curve.outcome {
      :rolling => curve.rigs.size == foresight(curve.gear) + 1
      :bump(obstacle) => touches(field, curve.end().rolled(wheel, curve.gear), obstacle)
      :jackknife => curve.end().rolled(wheel, curve.gear).is_jackknifed()
      :parked => field.is_parked(curve.end())
    }
}

pub fn Curve.new(field: Field, start: Rig, wheel: Wheel, gear: Gear) -> Curve {
  claim result.gear == gear and traces(result, field, start, wheel)
  claim result.outcome == outcome_of_holding(field, start, wheel, gear, foresight(gear))

  var rigs: List<Rig> = [start], rig = start
  for _ in 0..foresight(gear) {
    step = field.step(rig, wheel, gear)
    rig = step.rig
    rigs.push(rig)
    if step.outcome != :rolling { return Curve { gear, rigs, outcome: step.outcome } }
  }

  Curve { gear, rigs, outcome: :rolling }
}

pub fn Curve.end(self) -> Rig { @rigs[@rigs.size - 1] }

// Nothing comes of driving only part of a curve, from any of its rigs.
pub proof fn ends_at_last_step(
  curve: Curve,
  field: Field,
  start: Rig,
  wheel: Wheel,
  from: Int,
  steps: Int,
) {
  require traces(curve, field, start, wheel)
  require 0 <= from < curve.rigs.size - 1 and from + steps <= foresight(curve.gear)

  claim outcome_of_holding(field, curve.rigs[from], wheel, curve.gear, steps)
    == if from + steps < curve.rigs.size - 1 { :rolling } else { curve.outcome }

  if steps > 0 and from + 2 < curve.rigs.size {
    ends_at_last_step(curve, field, start, wheel, from + 1, steps - 1)
  }
}
