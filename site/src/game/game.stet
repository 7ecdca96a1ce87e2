// A visit to one site. None of it is on the GPU, so it carries on if the browser takes that away.
import ../rules/drive { Drive }
import ../rules/planner
import ./alarm { Alarm }
import ./camera { Camera }
import ./campsites { Campsite, campsite_for }
import ./driver { Driver, tick_seconds }

// A visit opens on the whole crowd for this many seconds.
const opening_seconds = 1.2

// `time` is the seconds since the visit began.
pub type Game {
  pub readonly number: Size,
  pub readonly drive: Drive,
  pub readonly alarm: Alarm?,
  pub readonly camera: Camera = Camera.whole_field(),
  pub readonly time: F64 = 0.0,
  pub driver: Driver = Driver(),
}
  // The alarm is what the faces show, and there's one exactly when the curve would hit something.
  claim (@alarm is none) == (@drive.wince() is none)

pub fn Game.new(number: Size) -> Game {
  drive = Drive(planner.plan(number))
  Game { number, alarm: alarm.raised_by(drive, none), drive }
}

pub fn Game.campsite(self) -> Campsite { campsite_for(@number) }

pub fn Game.tick(edit self) {
  @time += tick_seconds
  gear = @driver.tick()
  before = @drive.latest
  @drive.advance(@driver.wheel(), gear)
  if @drive.latest != before and @drive.latest is :bump(_) | :jackknife { @camera.shake = 0.3 }
  @alarm = alarm.raised_by(@drive, @alarm)
  @camera.glide_toward(@best_view())
}

fn Game.best_view(self) -> Camera {
  if @time < opening_seconds { return Camera.whole_field() }
  Camera.following(@drive.rig)
}
