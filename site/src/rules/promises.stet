// The promises about driving, put as a player would check them. Each claim is proved for every site
// and every state of play. The page never calls these functions. game/promises.stet has the rest.
import ./curve { foresight, outcome_of_holding }
import ./drive { Contact, Drive, is_against }
import ./field { Obstacle }
import ./onlookers
import ./rig { Gear, Wheel }
import ./site { Site, is_perfect }

// The crowd never lies. Carry on in either direction with the wheel held still, for as far as they
// look, and you hit just what they were wincing at, or nothing if they weren't.
pub fn hit_by_carrying_on(drive: Drive) -> Obstacle? {
  claim result == drive.wince()

  if drive.is_parked() { return none }
  gear = drive.curve.gear
  var trial = copy drive
  for taken in 0..foresight(gear) {
    invariant drive.curve.outcome
      == outcome_of_holding(drive.site.field, trial.rig, drive.wheel, gear, foresight(gear) - taken)

    trial.advance(drive.wheel, gear)
    if trial.latest is :bump(obstacle) { return obstacle }
    if trial.latest != :rolling { return none }
  }

  none
}

// One mistake costs one bump, however long the pedal is held against it.
pub fn after_leaning(drive: Drive, wheel: Wheel, gear: Gear, steps: Size) -> Drive {
  claim drive.bumps.size <= result.bumps.size <= drive.bumps.size + 1

  var trial = copy drive
  for _ in 0..steps {
    invariant trial.bumps == drive.bumps
      or (trial.bumps.size == drive.bumps.size + 1
        and trial.latest is :bump(_)
        and trial.latest == trial.site.field.step(trial.rig, wheel, gear).outcome)

    trial.advance(wheel, gear)
  }

  trial
}

// Nor does steering make it cost more, until you've got clear of the thing.
pub fn after_scraping(drive: Drive, obstacle: Obstacle, gear: Gear, wheels: [Wheel]) -> Drive {
  claim charges_for(obstacle, result) <= charges_for(obstacle, drive) + 1

  var trial = copy drive
  for wheel in wheels {
    invariant charges_for(obstacle, trial) == charges_for(obstacle, drive)
      or (charges_for(obstacle, trial) == charges_for(obstacle, drive) + 1
        and trial.contacts.has(Contact { obstacle, gear }))

    trial.advance(wheel, gear)
    if trial.site.field.is_clear_of(trial.rig, obstacle) { break }
  }

  trial
}

// Whatever you try with the wheel and the pedals, nothing is charged twice before the rig moves.
pub fn after_struggling(drive: Drive, obstacle: Obstacle, tries: [(Wheel, Gear)]) -> Drive {
  claim charges_for(obstacle, result) <= charges_for(obstacle, drive) + 1

  var trial = copy drive
  for (wheel, gear) in tries {
    invariant charges_for(obstacle, trial) == charges_for(obstacle, drive)
      or (charges_for(obstacle, trial) == charges_for(obstacle, drive) + 1
        and is_against(trial.contacts, obstacle))

    trial.advance(wheel, gear)
    if trial.latest is :rolling | :parked { break }
  }

  trial
}

spec fn charges_for(obstacle: Obstacle, drive: Drive) -> Int {
  drive.bumps.count(bump => bump == obstacle)
}

// Every pitch can be reached in one perfect reverse.
pub fn driven_perfectly(site: Site) -> Drive {
  claim result.is_parked() and result.pulls == 0 and result.bumps.is_empty()

  var drive = Drive(site)
  for taken, wheel in site.perfect_reverse {
    invariant drive.is_parked() or is_perfect(site.field, drive.rig, site.perfect_reverse[taken..])

    drive.advance(wheel, :reverse)
  }

  drive
}

pub proof fn every_pull_brings_more_onlookers(fewer: Size, more: Size) {
  require fewer < more

  claim 30_000 <= onlookers.count(fewer) < onlookers.count(more)
}
