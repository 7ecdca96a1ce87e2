// The warden, who has done this before, and drives a site's perfect reverse from its start.
import ../rules/drive { Drive }

// He adjusts the mirrors for this long, while the view closes in.
const ticks_to_get_ready = 180

pub type Warden { ticks: Size = 0 }

pub fn Warden.new() -> Warden { Warden {} }

pub fn Warden.tick(edit self, edit drive: Drive) {
  if drive.site.perfect_reverse.get(@ticks - ticks_to_get_ready) is some(wheel) {
    drive.advance(wheel, :reverse)
  } else {
    drive.advance(drive.wheel, none)
  }

  @ticks += 1
}
