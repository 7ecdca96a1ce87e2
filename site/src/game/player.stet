// The player, whose moves are recorded for the book, and so that they can come back to an attempt.
import ../rules/drive { Drive }
import ../rules/move { Move }
import ./driver { Driver }
import ./recording { Recording }

// `recording` goes from the start of the site, so if the player `was_helped`, it begins with the
// warden's moves.
pub data Player { recording: Recording = Recording(), was_helped: Bool = false }

// `drive` is as the warden has left it, partway through the perfect reverse.
pub fn Player.taking_over(drive: Drive) -> Player {
  by_warden = drive.site.perfect_reverse[..drive.steps].map(wheel => Move {
    wheel,
    pedals: :reverse,
    is_step_due: true,
  })

  Player { recording: Recording(by_warden), was_helped: drive.rig != drive.site.start }
}

pub fn Player.tick(edit self, edit drive: Drive, edit driver: Driver) {
  is_step_due = driver.tick()
  @recording.play(edit drive, Move { wheel: driver.wheel(), pedals: driver.pedals(), is_step_due })
}
