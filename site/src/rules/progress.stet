// A drive without its present curve, which takes 500 times as long to work out as a step does.
// That makes it quick enough to check a long drive from beginning to end.
import ./drive { Contact, Drive, is_against }
import ./field { Field, Obstacle, Outcome, has_room_for }
import ./move { Move }
import ./rig { Gear, Rig }
import ./score { Score, distance_of }

pub data Progress {
  rig: Rig,
  latest: Outcome = :rolling,
  gear: Gear = :reverse,
  contacts: List<Contact> = [],
  steps: Size = 0,
  pulls: Size = 0,
  bumps: List<Obstacle> = [],
}

// Whether it keeps the rules of a Drive.
pub spec fn is_possible(progress: Progress, field: Field) -> Bool {
  has_room_for(field, progress.rig)
    and not progress.rig.is_jackknifed()
    and (if progress.is_parked() { field.is_parked(progress.rig) })
    and (if progress.latest is :bump(obstacle) { is_against(progress.contacts, obstacle) })
    and every contact in progress.contacts { progress.bumps.has(contact.obstacle) }
}

pub fn Progress.of(drive: Drive) -> Progress {
  Progress {
    rig: drive.rig,
    latest: drive.latest,
    gear: drive.gear,
    contacts: drive.contacts,
    steps: drive.steps,
    pulls: drive.pulls,
    bumps: drive.bumps,
  }
}

pub fn Progress.is_parked(self) -> Bool { @latest == :parked }

pub fn Progress.score(self) -> Score {
  Score { pulls: @pulls, bumps: @bumps.size, distance: distance_of(@steps) }
}

// It's none once the rig has parked, since no move comes after that.
pub fn Progress.after(self, field: Field, move: Move) -> Progress? {
  claim if is_possible(self, field) and result is some(next) { is_possible(next, field) }

  if @is_parked() { return none }
  (some(gear), true) = (move.pedals.gear, move.is_step_due) else return self
  step = field.step(@rig, move.wheel, gear)
  latest = step.outcome
  match latest {
    :jackknife => Progress { ..self, latest }
    :bump(obstacle) if is_against(@contacts, obstacle) => Progress { ..self, latest }
    :bump(obstacle) => Progress {
      ..self,
      latest,
      contacts: @contacts + [Contact { obstacle, gear }],
      bumps: @bumps + [obstacle],
    }
    :parked => Progress { ..self, rig: step.rig, latest, steps: @steps + 1 }
    :rolling => Progress {
      ..self,
      rig: step.rig,
      latest,
      gear,
      contacts: @contacts.filter(contact => contact.outlasts_step(field, step.rig, gear)),
      steps: @steps + 1,
      pulls: if gear == :forward and @gear == :reverse { @pulls + 1 } else { @pulls },
    }
  }
}

// A real drive makes just the same progress.
pub fn make_move(edit drive: Drive, move: Move) {
  claim if Progress.of(old drive).after(drive.site.field, move) is some(next) {
    identical(Progress.of(drive), next)
  }

  drive.advance(move.wheel, move.pedals.gear, move.is_step_due)
}
