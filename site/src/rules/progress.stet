// A drive without its present curve, which takes 500 times as long to work out as a step does.
// That makes it quick enough to check a long drive from beginning to end.
import ./drive { Contact, Drive, is_against }
import ./field { Field }
import ./move { Move }
import ./rig { Gear, Rig }
import ./score { Score, distance_of }

pub data Progress {
  rig: Rig,
  gear: Gear = :reverse,
  contacts: List<Contact> = [],
  steps: Size = 0,
  pulls: Size = 0,
  bumps: Size = 0,
  is_parked: Bool = false,
}

pub fn Progress.of(drive: Drive) -> Progress {
  Progress {
    rig: drive.rig,
    gear: drive.gear,
    contacts: drive.contacts,
    steps: drive.steps,
    pulls: drive.pulls,
    bumps: drive.bumps.size,
    is_parked: drive.is_parked(),
  }
}

pub fn Progress.score(self) -> Score {
  Score { pulls: @pulls, bumps: @bumps, distance: distance_of(@steps) }
}

// It's none once the rig has parked, since no move comes after that.
pub fn Progress.after(self, field: Field, move: Move) -> Progress? {
  if @is_parked { return none }
  (some(gear), true) = (move.pedals.gear, move.is_step_due) else return self
  step = field.step(@rig, move.wheel, gear)
  match step.outcome {
    :jackknife => self
    :bump(obstacle) if is_against(@contacts, obstacle) => self
    :bump(obstacle) => Progress {
      ..self,
      contacts: @contacts + [Contact { obstacle, gear }],
      bumps: @bumps + 1,
    }
    :parked => Progress { ..self, rig: step.rig, steps: @steps + 1, is_parked: true }
    :rolling => Progress {
      ..self,
      rig: step.rig,
      gear,
      contacts: @contacts.filter(contact => contact.outlasts_step(field, step.rig, gear)),
      steps: @steps + 1,
      pulls: if gear == :forward and @gear == :reverse { @pulls + 1 } else { @pulls },
    }
  }
}

// A real drive makes just the same progress.
pub fn make_move(edit drive: Drive, move: Move) {
  claim if Progress.of(old drive).after(drive.site.field, move) is some(next) {
    identical(Progress.of(drive), next)
  }

  drive.advance(move.wheel, move.pedals.gear, move.is_step_due)
}
