import ../rules/fixtures { site_with, tap_at }
import ../rules/rig { Gear, Wheel }

data Listener { drive: Drive, chatter: Chatter = Chatter(1), ticks: Int = 0 }

// Returns the topics of the remarks that were made.
fn Listener.drive_for(edit self, seconds: Int, wheel: Wheel, gear: Gear?) -> List<Topic> {
  var topics = List<Topic>()
  for _ in 0..seconds * 60 {
    said = @chatter.count
    @ticks += 1
    @drive.advance(wheel, gear)
    @chatter.tick(@drive, :meadow, @drive.rig.caravan().center, F64(@ticks) / 60.0)
    topics += @chatter.remarks.filter(remark => remark.id >= said).map(remark => remark.topic)
    expect @chatter.remarks.size <= 4
  }

  topics
}

test "people only gasp while they wince, and never wave you on into something" {
  var listener = Listener { drive: Drive(site_with([tap_at(-20.0, 2.0)])) }
  calm = listener.drive_for(30, 0, none)
  expect calm.has(:advice(:keep_coming)) and calm.has(:small_talk) and not calm.has(:wince)
  tense = listener.drive_for(30, -5, none)
  expect tense.has(:wince) and not tense.has(:advice(:keep_coming))
}

test "people gasp at what's ahead while Forward is held, and don't urge you on into it" {
  var listener = Listener { drive: Drive(site_with([tap_at(-1.4, -2.9)])) }
  expect listener.drive_for(10, 540, :reverse).has(:advice(:pull_forward))
  tense = listener.drive_for(30, -540, :forward)
  expect listener.drive.latest is :bump(_) and advice_for(listener.drive) == :pull_forward
  expect tense.has(:wince) and not tense.has(:advice(:pull_forward))
  expect not listener.drive_for(30, -540, none).has(:wince)
}

test "each bump, pull and jackknife is remarked on once" {
  var listener = Listener { drive: Drive(site_with([tap_at(-13.0, 3.5)])) }
  expect listener.drive_for(10, -60, :reverse).count(topic => topic == :bump(:tap)) == 1
  expect listener.drive_for(10, 0, :forward).count(topic => topic == :pull) == 1
  expect listener.drive_for(10, 540, :reverse).count(topic => topic == :jackknife) == 1
}
