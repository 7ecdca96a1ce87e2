// Who has the wheel.
import ../rules/drive { Drive }
import ./driver { Driver }
import ./player { Player }
import ./replay { Replay }
import ./verdict { Drivers }
import ./warden { Warden }

// The warden and a replay wait three seconds before they set off, while the view closes in.
pub const ticks_to_get_ready = 180

pub type Pilot = player(Player) | warden(Warden) | replay(Replay)

// Who gets the credit. A replay is of a drive that the player made alone.
pub fn Pilot.drivers(self) -> Drivers {
  match self {
    :player(player) if player.was_helped => :both
    :player(_) | :replay(_) => :player
    :warden(_) => :warden
  }
}

// Only the player goes by what `driver` is holding.
pub fn Pilot.tick(edit self, edit drive: Drive, edit driver: Driver) {
  // Whoever it is, the rig takes at most one step, and only the way that the crowd is looking.
  claim identical(drive.rig, old drive.rig)
    or identical(drive.rig, (old drive.rig).rolled(drive.wheel, drive.curve.gear))

  // A bump is only charged for the thing that they're wincing at.
  claim drive.bumps == old drive.bumps or drive.bumps.last() == drive.wince()

  match edit self {
    :player(player) => player.tick(edit drive, edit driver)
    :warden(warden) => warden.tick(edit drive)
    :replay(replay) => replay.tick(edit drive)
  }
}
