// A visit to one site. None of it is on the GPU, so it carries on if the browser takes that away.
import ../rules/curve { outcome_of_holding }
import ../rules/drive { Drive, is_faultless, is_fresh, keeps_score }
import ../rules/entry { Entry }
import ../rules/geometry { point }
import ../rules/planner
import ../rules/progress { Progress, is_possible }
import ../rules/site { Site }
import ./alarm { Alarm, is_truthful }
import ./attempt { Attempt }
import ./camera { Camera }
import ./campsites { Campsite, campsite_for }
import ./chatter { Chatter }
import ./driver { Control, Driver, tick_seconds }
import ./layout { Layout }
import ./pilot { Pilot }
import ./player { Player }
import ./recording { Recording }
import ./replay { Replay, is_faithful }
import ./trail { Trail }
import ./verdict { Verdict, verdict_on }
import ./viewport { Viewport }
import ./warden { Warden, is_on_course }

// A visit opens on the whole crowd for this many seconds.
const opening_seconds = 1.2

pub table Hint | words: Str {
  start        | "Reverse to the flag, steering with ← → or a drag. If anyone winces, think again."
  bumped       | "You've hit something. Go back the way you came."
  jackknifed   | "Jackknifed. Pull forward to straighten up."
  watching     | "The warden is showing how it's done. Touch the controls to take over."
  replay       | "This is a replay of your best. Touch the controls to start afresh."
  back         | "You're back where you left off."
}

// `time` is the seconds since the visit began. `pilot` is who has the wheel, and `driver` is what
// the player's hands and feet are doing, whoever that is.
// A game that was restored `is_just_back` until the player steers or presses a pedal.
// The page keeps `layout` up to date, with its signs and controls as the covers.
pub type Game {
  pub readonly number: Size,
  pub readonly drive: Drive,
  pub readonly alarm: Alarm?,
  pub readonly trail: Trail,
  pub readonly chatter: Chatter,
  pub readonly camera: Camera = Camera.whole_field(),
  pub readonly time: F64 = 0.0,
  pub readonly seconds_parked: F64 = 0.0,
  pub readonly pilot: Pilot = :player(Player {}),
  pub driver: Driver = Driver(),
  pub is_looking_around: Bool = false,
  pub is_just_back: Bool = false,
  pub layout: Layout = Layout(point(1280.0, 800.0)),
}
  // The alarm is what the faces show.
  claim is_truthful(@alarm, @drive)
  claim if @pilot is :warden(warden) { is_on_course(warden, @drive) }
  // A replay is left to itself, so it ends as its entry did.
  claim if @pilot is :replay(replay) { is_faithful(replay, @drive) }

pub fn Game.new(number: Size) -> Game { Game.at(planner.plan(number), number) }

pub fn Game.at(take site: Site, number: Size = 0) -> Game {
  claim is_fresh(result.drive)

  drive = Drive(site)
  Game {
    number,
    alarm: alarm.raised_by(drive, none),
    trail: Trail(drive.site),
    chatter: Chatter(number),
    drive,
  }
}

pub fn Game.replaying(entry: Entry) -> Game {
  claim is_fresh(result.drive) and result.number == entry.number

  Game { ..Game.at(entry.site, entry.number), pilot: :replay(Replay(entry)) }
}

// Drives an attempt's moves again, and returns none unless they end as it did.
pub fn Game.restored(attempt: Attempt) -> Game? {
  claim if result is some(game) {
    game.number == attempt.number
      and game.drive.rig == attempt.rig
      and game.drive.wheel == attempt.wheel
      and game.drive.score() == attempt.score
      and game.pilot is :player(player)
      and player.was_helped == attempt.was_helped
  }

  // It's the player's to finish, and nothing is held.
  claim if result is some(game) {
    not game.drive.is_parked()
      and not game.drive.score().is_too_long()
      and game.hint() == :back
      and every control: Control { not game.driver.is_holding(control) }
  }

  site = planner.plan(attempt.number)
  var progress = Progress { rig: site.start }, trail = Trail(site), recording = Recording()
  for move in attempt.moves {
    // Whatever was saved, its moves can only lead somewhere that a drive could be.
    invariant is_possible(progress, site.field)

    next = try progress.after(site.field, move)
    recording.note(move, progress, next)
    trail.follow(next.rig)
    progress = next
  }

  if progress.rig != attempt.rig or progress.score() != attempt.score { return none }
  if progress.steps == 0 or progress.is_parked() or attempt.score.is_too_long() { return none }
  drive = Drive.from_progress(site, progress, attempt.wheel)
  var driver = Driver()
  driver.turn_to(F64(attempt.wheel))
  Game {
    number: attempt.number,
    alarm: alarm.raised_by(drive, none),
    trail,
    chatter: Chatter(attempt.number),
    camera: Camera.following(drive.rig, :reverse),
    time: opening_seconds,
    pilot: :player(Player { recording, was_helped: attempt.was_helped }),
    driver,
    is_just_back: true,
    drive,
  }
}

pub fn Game.campsite(self) -> Campsite { campsite_for(@number) }

pub fn Game.viewport(self) -> Viewport { Viewport { camera: @camera, size: @layout.window.size() } }

pub fn Game.verdict(self) -> Verdict? {
  claim (result is none) == not @drive.is_parked()
  claim if result is some(verdict) {
    (verdict.title == "One perfect reverse")
      == (is_faultless(@drive) and @pilot is :player(Player { was_helped: false, .. }) | :replay(_))
  }

  if not @drive.is_parked() { return none }
  verdict_on(@pilot.drivers(), @drive.score().slips())
}

// Whether the player has just parked it, with no help.
pub fn Game.is_own_work(self) -> Bool {
  claim result == (@drive.is_parked() and @pilot is :player(player) and not player.was_helped)

  @drive.is_parked() and @pilot is :player(Player { was_helped: false, .. })
}

// The drive as it would go in the book, if it can.
pub fn Game.entry(self) -> Entry? {
  claim (result is not none) == (@is_own_work() and not @drive.score().is_too_long())
  claim if result is some(entry) { entry.number == @number and entry.score == @drive.score() }

  :player(player) = @pilot else return none
  if not @is_own_work() or @drive.score().is_too_long() { return none }
  Entry.checked(@number, @drive.site, player.recording.moves, @drive.score())
    else panic("a recording ends as its drive did")
}

// There's one to keep from when the player first moves the rig, until it parks or goes too far.
pub fn Game.attempt(self) -> Attempt? {
  claim if @drive.is_parked() or @drive.score().is_too_long() { result is none }
  claim if result is some(attempt) {
    @pilot is :player(player) and attempt.was_helped == player.was_helped
  }

  :player(player) = @pilot else return none
  if not player.recording.has_seen_step or @drive.is_parked() or @drive.score().is_too_long() {
    return none
  }

  Attempt {
    number: @number,
    moves: player.recording.moves_until_now(),
    was_helped: player.was_helped,
    rig: @drive.rig,
    wheel: @driver.wheel(),
    score: @drive.score(),
  }
}

pub fn Game.is_replaying(self) -> Bool { @pilot is :replay(_) and not @drive.is_parked() }

pub fn Game.is_lit(self, pedal: Control) -> Bool {
  :replay(replay) = @pilot else return @driver.is_holding(pedal)
  (pedal, replay.latest_move().pedals) is (:reverse, :reverse | :both)
    | (:forward, :forward | :both)
}

pub fn Game.hint(self) -> Hint? {
  match @pilot {
    :replay(_) => :replay
    :warden(_) => :watching
    :player(_) if @is_just_back => :back
    :player(_) => match @drive.latest {
      :bump(_) => :bumped
      :jackknife => :jackknifed
      :rolling if @number == 0 and @trail.marks.size < 15 => :start
      :rolling | :parked => none
    }
  }
}

pub fn Game.hand_to_warden(edit self) {
  // He only knows the way from the start.
  proved require is_fresh(@drive) and @pilot is not :replay(_)

  @pilot = :warden(Warden())
}

pub fn Game.dismiss_warden(edit self) {
  // Nobody gets the credit for his driving, by taking over partway or once he has parked.
  claim if old @pilot is not :warden(_) or @drive.is_parked() {
    identical(self, old self)
  } else {
    @pilot is :player(player) and player.was_helped == (@drive.rig != @drive.site.start)
  }

  claim identical(@drive, old @drive)

  if @pilot is not :warden(_) or @drive.is_parked() { return }
  @pilot = :player(Player.taking_over(@drive))
  @driver.turn_to(F64(@drive.wheel))
}

pub fn Game.tick(edit self) {
  // The crowd looks 6 meters ahead while Forward alone is lit, and otherwise 15 behind. Outside a
  // replay, the pedals that are lit are those that the player holds.
  claim @drive.is_parked()
    or @drive.curve.outcome
      == if @pilot is not :warden(_) and @is_lit(:forward) and not @is_lit(:reverse) {
        outcome_of_holding(@drive.site.field, @drive.rig, @drive.wheel, :forward, 200)
      } else {
        outcome_of_holding(@drive.site.field, @drive.rig, @drive.wheel, :reverse, 500)
      }

  claim if @pilot is not :replay(_) {
    every pedal: Control { @is_lit(pedal) == (old @driver).is_holding(pedal) }
  }

  // Whoever has the wheel keeps it, and neither the warden nor a replay dawdles.
  claim match old @pilot {
    :player(before) => @pilot is :player(after) and after.was_helped == before.was_helped
    :warden(before) => @pilot is :warden(after) and after.ticks == before.ticks + 1
    :replay(before) => @pilot is :replay(after)
      and after.ticks == before.ticks + 1
      and identical(after.entry, before.entry)
  }

  // The rig takes at most one step, and only the way that they're looking.
  claim identical(@drive.rig, old @drive.rig)
    or identical(@drive.rig, (old @drive.rig).rolled(@drive.wheel, @drive.curve.gear))
  claim keeps_score(old @drive, @drive)
  claim identical(@drive.site, old @drive.site)
  claim if old @drive.is_parked() { identical(@drive, old @drive) }

  // While the player has the wheel, nothing happens without a pedal.
  claim if old @pilot is :player(_) and old @driver.pedals() == :neither {
    identical(@drive.rig, old @drive.rig) and @drive.score() == old @drive.score()
  }

  // Nobody is charged for bumping something that the crowd isn't wincing at, or that didn't stop
  // the rig.
  claim @drive.bumps == old @drive.bumps or @drive.bumps.last() == @drive.wince()
  claim @drive.bumps == old @drive.bumps or identical(@drive.rig, old @drive.rig)

  // Nobody gasps at nothing, or waves the rig on into something.
  claim every remark in @chatter.remarks {
    if @alarm is none { remark.topic != :wince } else { remark.topic != :advice(:keep_coming) }
  }

  // Nor into a jackknife that's within 3 meters, which is 100 steps and then the one that fails.
  claim if @chatter.remarks.any(remark => remark.topic == :advice(:keep_coming)) {
    outcome_of_holding(@drive.site.field, @drive.rig, @drive.wheel, @drive.curve.gear, 101)
      != :jackknife
  }

  @time += tick_seconds
  if @drive.is_parked() { @seconds_parked += tick_seconds }

  before = @drive.latest
  @pilot.tick(edit @drive, edit @driver)
  if @drive.latest != before and @drive.latest is :bump(_) | :jackknife { @camera.shake = 0.3 }
  @alarm = alarm.raised_by(@drive, @alarm)
  @trail.follow(@drive.rig)
  goal = @best_view()
  @chatter.tick(@drive, @campsite(), goal.center, @time)
  is_surveying = @drive.is_parked() and not @is_looking_around
  @camera.glide_toward(if is_surveying { goal.clear_of_covers(@layout) } else { goal })
}

fn Game.best_view(self) -> Camera {
  if @time < opening_seconds or @is_looking_around { return Camera.whole_field() }
  if @drive.is_parked() { return Camera.surveying(@drive.rig, @trail.marks) }
  Camera.following(@drive.rig, @drive.curve.gear)
}
