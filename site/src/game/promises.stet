// The promises about the warden, a replay and coming back, put as a player would check them. Those
// about driving are in rules/promises.stet. The page never calls these functions, but each makes
// the calls that the page would.
import ../rules/drive { is_faultless }
import ../rules/entry { Entry }
import ./game { Game }
import ./tour { Tour }
import ./warden { is_on_course }

// The warden can always do it. Ask him at any time, and he parks without a slip, in three seconds
// and then one tick for each step.
pub fn after_asking_warden(take tour: Tour) -> Tour {
  claim result.game.drive.is_parked() and is_faultless(result.game.drive)

  tour.ask_warden()
  steps = tour.game.drive.site.perfect_reverse.size
  for ticks in 0..180 + steps {
    invariant tour.has_player and not tour.is_paused
    invariant tour.game.drive.site.perfect_reverse.size == steps
    invariant tour.game.pilot is :warden(warden) and warden.ticks == ticks

    tour.tick()
  }

  // He's still on course, with no steps left, so he has parked.
  prove tour.game.pilot is :warden(warden) and is_on_course(warden, tour.game.drive)
  tour
}

// An entry lives up to its score. Watch any one, and it parks with the score that the book shows,
// in three seconds and then one tick for each move.
pub fn after_watching(take tour: Tour, entry: Entry) -> Tour {
  claim result.game.drive.is_parked() and result.game.drive.score() == entry.score

  tour.watch(entry)
  for ticks in 0..180 + entry.moves.size {
    invariant tour.game.pilot is :replay(replay)
      and replay.ticks == ticks
      and identical(replay.entry, entry)

    tour.tick()
  }

  tour
}

// Leaving costs nothing. If an attempt comes back at all, it's at the same site, with the rig and
// the score as they were left, and they stay so for as long as you touch nothing.
pub fn after_coming_back(left: Game, ticks: Size) -> Tour? {
  claim if result is some(tour) {
    tour.game.number == left.number
      and tour.game.drive.rig == left.drive.rig
      and tour.game.drive.score() == left.drive.score()
      and tour.game.driver.pedals() == :neither
  }

  var tour = try Tour.restored(try left.attempt())
  for _ in 0..ticks {
    invariant tour.has_player and tour.game.pilot is :player(_)
    invariant tour.game.number == left.number and tour.game.driver.pedals() == :neither

    tour.tick()
  }

  tour
}
