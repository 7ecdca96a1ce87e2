// A site is a field, a place to start, and a reverse that leads from there to the pitch.
import ./field { Field, has_room_for }
import ./rig { Rig, Wheel }

// Whether reversing, with the wheel set as `wheels` says for each step, parks the rig at the last
// step without a bump or a jackknife.
pub spec fn is_perfect(field: Field, rig: Rig, wheels: [Wheel]) -> Bool {
  wheel = wheels.first() else return false
  step = field.step(rig, wheel, :reverse)
  if wheels.size == 1 { return step.outcome == :parked }
  step.outcome == :rolling and is_perfect(field, step.rig, wheels[1..])
}

// Other modules can't build or change a Site, so there's none that can't be done in one reverse.
pub type Site {
  pub readonly field: Field,
  pub readonly start: Rig,
  pub readonly perfect_reverse: List<Wheel>,
}
  claim has_room_for(@field, @start) and not @start.is_jackknifed()
  claim is_perfect(@field, @start, @perfect_reverse)

// Drives the proposed reverse, and returns none unless it's perfect.
pub fn Site.checked(take field: Field, start: Rig, take wheels: List<Wheel>) -> Site? {
  if field.obstacle_to(start) is not none or start.is_jackknifed() { return none }
  if not drives_perfectly(field, start, wheels) { return none }
  Site { field, start, perfect_reverse: wheels }
}

fn drives_perfectly(field: Field, start: Rig, wheels: [Wheel]) -> Bool {
  claim result == is_perfect(field, start, wheels)

  var rig = start
  for index, wheel in wheels {
    step = field.step(rig, wheel, :reverse)
    if step.outcome != :rolling { return step.outcome == :parked and index == wheels.size - 1 }
    rig = step.rig
  }

  false
}

// Everywhere that the rig stands during the perfect reverse.
pub fn Site.route(self) -> List<Rig> {
  var rigs: List<Rig> = [@start]
  for index, wheel in @perfect_reverse { rigs.push(rigs[index].rolled(wheel, :reverse)) }
  rigs
}
