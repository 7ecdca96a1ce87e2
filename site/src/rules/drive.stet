// One attempt to park. Other modules can only change a Drive by `advance`, so its rules hold
// whatever they do.
import ./curve { Curve, ends_at_last_step, foresight, outcome_of_holding, traces }
import ./field { Field, Hazard, Obstacle, Outcome, has_room_for }
import ./progress { Progress, is_possible }
import ./rig { Gear, Rig, Wheel }
import ./score { Score, distance_of }
import ./site { Site }

// Something that the rig has run into, in this gear.
pub data Contact { obstacle: Obstacle, gear: Gear }

// `rig` is where the step has ended.
pub fn Contact.outlasts_step(self, field: Field, rig: Rig, gear: Gear) -> Bool {
  gear == @gear and not field.is_clear_of(rig, @obstacle)
}

// `latest` is what came of the last step that was tried, and `gear` is the way the rig last moved.
// `contacts` are the things that it has hit, and has neither backed off from nor got clear of.
// `steps` counts those that it has taken, either way.
pub type Drive {
  pub readonly site: Site,
  pub readonly rig: Rig,
  pub readonly wheel: Wheel = 0,
  pub readonly curve: Curve,
  pub readonly latest: Outcome = :rolling,
  pub readonly gear: Gear = :reverse,
  pub readonly steps: Size = 0,
  pub readonly pulls: Size = 0,
  pub readonly bumps: List<Obstacle> = [],
  pub readonly contacts: List<Contact> = [],
}
  // The rig is never in a hazard or the hedge, or folded past its limit.
  claim has_room_for(@site.field, @rig) and not @rig.is_jackknifed()
  // It's only ever parked on the pitch.
  claim if @latest == :parked { @site.field.is_parked(@rig) }
  // Whatever has stopped it has been charged for.
  claim if @latest is :bump(obstacle) { is_against(@contacts, obstacle) }
  claim every contact in @contacts { @bumps.has(contact.obstacle) }
  // The curve is never out of date.
  claim @curve.outcome
    == outcome_of_holding(@site.field, @rig, @wheel, @curve.gear, foresight(@curve.gear))
  claim traces(@curve, @site.field, @rig, @wheel)

// Whether a drive is still as it began, apart from the wheel.
pub spec fn is_fresh(drive: Drive) -> Bool {
  identical(drive.rig, drive.site.start)
    and drive.latest == :rolling
    and drive.gear == :reverse
    and drive.steps == 0
    and is_faultless(drive)
}

pub spec fn is_faultless(drive: Drive) -> Bool { drive.pulls == 0 and drive.bumps.is_empty() }

pub fn is_against(contacts: [Contact], obstacle: Obstacle) -> Bool {
  contacts.any(contact => contact.obstacle == obstacle)
}

// A pull is counted whenever the rig moves forward, unless that's how it last moved. A bump is
// charged whenever something stops a step, unless the rig is still against it from an earlier one.
pub spec fn keeps_score(before: Drive, after: Drive) -> Bool {
  is_new_pull = before.gear == :reverse and after.gear == :forward
  after.pulls == before.pulls + (if is_new_pull { 1 } else { 0 })
    and if after.latest is :bump(obstacle) and not is_against(before.contacts, obstacle) {
      after.bumps == before.bumps + [obstacle]
    } else {
      after.bumps == before.bumps
    }
}

pub fn Drive.new(take site: Site) -> Drive {
  claim identical(result.site, site) and is_fresh(result)

  Drive { rig: site.start, curve: Curve(site.field, site.start, 0, :reverse), site }
}

// A drive that has got this far, with no pedal down.
pub fn Drive.from_progress(take site: Site, take progress: Progress, wheel: Wheel) -> Drive {
  proved require is_possible(progress, site.field)

  claim identical(Progress.of(result), progress)
  claim identical(result.site, site) and result.wheel == wheel

  Progress { rig, latest, gear, contacts, steps, pulls, bumps } = take progress
  curve = Curve(site.field, rig, wheel, :reverse)
  Drive { site, rig, wheel, curve, latest, gear, steps, pulls, bumps, contacts }
}

pub fn Drive.is_parked(self) -> Bool { @latest == :parked }

pub fn Drive.score(self) -> Score {
  Score { pulls: @pulls, bumps: @bumps.size, distance: distance_of(@steps) }
}

// What the crowd is wincing at, if anything.
pub fn Drive.wince(self) -> Obstacle? {
  if @curve.outcome is :bump(obstacle) and not @is_parked() { obstacle } else { none }
}

// Whether the present curve ends in a jackknife, after the rig has taken at most this many steps.
pub fn Drive.jackknifes_within(self, steps: Size) -> Bool {
  proved require steps < foresight(@curve.gear)

  claim result
    == (outcome_of_holding(@site.field, @rig, @wheel, @curve.gear, steps + 1) == :jackknife)

  proof ends_at_last_step(@curve, @site.field, @rig, @wheel, 0, steps + 1)
  @curve.outcome == :jackknife and @curve.rigs.size - 2 <= steps
}

// Where one more step would take the rig from the curve's end. In a wince, that's into the
// obstacle.
pub fn Drive.beyond_curve(self) -> Rig { @curve.end().rolled(@wheel, @curve.gear) }

// The hazards that have been hit.
pub fn Drive.knocked(self) -> List<Hazard> {
  var knocked = List<Hazard>()
  for index, hazard in @site.field.hazards {
    if @bumps.has(:hazard(index)) { knocked.push(hazard) }
  }

  knocked
}

// Turns the wheel, and then tries a step if a pedal is down and one is due. A rig that's parked
// stays parked.
pub fn Drive.advance(edit self, wheel: Wheel, pedal: Gear?, is_step_due: Bool = true) {
  // The curve follows the pedal, even between steps. With no pedal, it's there to aim a reverse by.
  claim old @is_parked() or @curve.gear == (pedal else :reverse)

  claim @gear == if is_step_due and @latest == :rolling { pedal else old @gear } else { old @gear }
  claim keeps_score(old self, self)
  claim if old @is_parked() { identical(self, old self) }

  // The rig takes the step that was asked for, unless a bump or a jackknife stops it.
  spec may_step = is_step_due and not old @is_parked()
  claim if pedal is some(engaged) and may_step and @latest is :rolling | :parked {
    identical(@rig, (old @rig).rolled(wheel, engaged)) and @steps == old @steps + 1
  } else {
    identical(@rig, old @rig) and @steps == old @steps
  }

  // A bump makes a contact, which lasts until the rig backs off or gets clear.
  claim @contacts
    == if pedal is some(engaged) and may_step and @latest == :rolling {
      (old @contacts).filter(contact => contact.outlasts_step(@site.field, @rig, engaged))
    } else if @latest is :bump(obstacle) and not is_against(old @contacts, obstacle) {
      old @contacts + [Contact { obstacle, gear: @curve.gear }]
    } else {
      old @contacts
    }

  // Only the field decides what comes of a step, and nothing else changes `latest`.
  claim identical(@site, old @site) and (old @is_parked() or @wheel == wheel)
  claim @latest
    == if pedal is some(engaged) and may_step {
      @site.field.step(old @rig, wheel, engaged).outcome
    } else {
      old @latest
    }

  gear = pedal else :reverse
  tries_step = pedal is not none and is_step_due
  if @is_parked() or (not tries_step and wheel == @wheel and gear == @curve.gear) { return }
  if tries_step {
    step = @site.field.step(@rig, wheel, gear)
    if step.outcome is :bump(obstacle) and not is_against(@contacts, obstacle) {
      @bumps.push(obstacle)
      @contacts.push(Contact { obstacle, gear })
    }

    if step.outcome == :rolling {
      if gear == :forward and @gear == :reverse { @pulls += 1 }
      @gear = gear
      @contacts.retain(contact => contact.outlasts_step(@site.field, step.rig, gear))
    }

    if step.outcome is :rolling | :parked { @steps += 1 }
    (@rig, @latest) = (step.rig, step.outcome)
  }

  @wheel = wheel
  @curve = Curve(@site.field, @rig, wheel, gear)
}
