// Decides who says what, and when.
import random { Rng }
import ../rules/drive { Drive }
import ../rules/field { Outcome, bounds }
import ../rules/geometry { Point, point }
import ../rules/rig { footprints }
import ./advice { advice_for }
import ./campsites { Campsite }
import ./near_wince
import ./sayings { Topic, sayings_on }

const seconds_shown = 3.4
const seconds_between = 1.7

// Advice and gasps soon go out of date.
const seconds_shown_briefly = 1.6

// Nobody says to keep coming when a jackknife is this close, which is 3 meters.
const steps_of_warning = 100

// `until` is when it goes, in the game's time.
pub data Remark { key id: Int, topic: Topic, words: Text, at: Point, until: F64 }

// `uses` counts the remarks on each topic, so that its sayings take turns. `latest` and `pulls`
// are as they were when the crowd last looked.
pub type Chatter {
  pub readonly remarks: List<Remark> = [],
  rng: Rng,
  uses: Map<Topic, Int> = Map(),
  count: Int = 0,
  quiet_until: F64 = 2.8,
  latest: Outcome = :rolling,
  pulls: Int = 0,
}

pub fn Chatter.new(seed: Int) -> Chatter { Chatter { rng: random.new(seed) } }

// Speakers are chosen from around `middle`, the center of what the view is showing.
pub fn Chatter.tick(edit self, drive: Drive, campsite: Campsite, middle: Point, time: F64) {
  claim every remark in @remarks { is_honest(remark.topic, drive) }

  @remarks.retain(remark => remark.until > time and is_honest(remark.topic, drive))
  @remarks.retain(remark => not near_wince.rules_out_speaker(remark.at, drive))
  if @news(drive) is some(topic) {
    @say(topic, drive, middle, time)
  } else if time >= @quiet_until {
    topic = @passing_thought(drive, campsite)
    @say(topic, drive, middle, time)
  }

  (@latest, @pulls) = (drive.latest, drive.pulls)
}

// Nobody gasps at nothing, or waves the rig on into something or into a jackknife.
fn is_honest(topic: Topic, drive: Drive) -> Bool {
  match topic {
    :wince => drive.wince() is not none
    :advice(:keep_coming) => drive.wince() is none and not drive.jackknifes_within(steps_of_warning)
    :advice(:pull_forward) => drive.wince() is none or drive.curve.gear == :reverse
    else => true
  }
}

fn Chatter.news(self, drive: Drive) -> Topic? {
  if drive.pulls > @pulls { return :pull }
  if drive.latest == @latest { return none }
  match drive.latest {
    :bump(:hazard(index)) => :bump(drive.site.field.hazards[index].thing)
    :bump(:hedge) => :bump(none)
    :jackknife => :jackknife
    :parked => :parked
    :rolling => none
  }
}

fn Chatter.passing_thought(edit self, drive: Drive, campsite: Campsite) -> Topic {
  if drive.is_parked() { return :parked }
  advice = Topic.advice(advice_for(drive))
  if @count % 2 == 1 and is_honest(advice, drive) { return advice }
  if is_honest(:wince, drive) and @rng.chance(0.5) { return :wince }
  if @rng.chance(0.2) { :local(campsite) } else { :small_talk }
}

fn Chatter.say(edit self, topic: Topic, drive: Drive, middle: Point, time: F64) {
  @quiet_until = time + seconds_between
  at = @find_speaker(drive, middle) else return
  sayings = sayings_on(topic)
  turn = @uses.get(topic) else (if topic is :advice(_) { 0 } else { @rng.below(sayings.size) })
  until = time + (if topic is :advice(_) | :wince { seconds_shown_briefly } else { seconds_shown })
  @remarks.push(Remark { id: @count, topic, words: sayings[turn % sayings.size], at, until })
  @uses[topic] = turn + 1
  @count += 1
}

// Looks for someone in view whose words won't cover a wince, the parting, or anyone else's.
fn Chatter.find_speaker(edit self, drive: Drive, middle: Point) -> Point? {
  parting = footprints(drive.curve.rigs, 50)
  for _ in 0..40 {
    at = middle + (point(@rng.float(), @rng.float()) - 0.5) * 17.0
    if near_wince.rules_out_speaker(at, drive) { continue }
    covers_parting = parting.any(body => body.distance_to(at - point(0.0, 1.0)) < 4.0)
    covers_remark =
      @remarks.any(other => (other.at.x - at.x).abs() < 11.0 and (other.at.y - at.y).abs() < 3.5)
    if bounds.distance_to(at) == 0.0 and not covers_parting and not covers_remark { return at }
  }

  none
}
