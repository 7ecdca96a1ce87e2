// The warden, who has done this before, and drives a site's perfect reverse from its start.
import ../rules/drive { Drive, is_faultless }
import ../rules/site { is_perfect }
import ./pilot { ticks_to_get_ready }

pub type Warden { pub readonly ticks: Size = 0 }

pub fn Warden.new() -> Warden { Warden {} }

// He has made no slip, and either he has parked, or the rest of the perfect reverse will park him.
pub spec fn is_on_course(warden: Warden, drive: Drive) -> Bool {
  if not is_faultless(drive) { return false }
  if drive.is_parked() { return true }
  taken = max(warden.ticks - ticks_to_get_ready, 0)
  taken < drive.site.perfect_reverse.size
    and is_perfect(drive.site.field, drive.rig, drive.site.perfect_reverse[taken..])
}

pub fn Warden.tick(edit self, edit drive: Drive) {
  claim if is_on_course(old self, old drive) { is_on_course(self, drive) }

  if drive.site.perfect_reverse.get(@ticks - ticks_to_get_ready) is some(wheel) {
    drive.advance(wheel, :reverse)
  } else {
    drive.advance(drive.wheel, none)
  }

  @ticks += 1
}
