import random
import ./fixtures { boxed_in_site }
import ./move { Pedals }

test "the progress that some moves make gives just the drive that they would" {
  set_time_limit(2m)
  site = boxed_in_site()
  var rng = random.new(each(0..4)), drive = Drive(site), progress = Progress { rig: site.start }
  for _ in 0..40 {
    (wheel, pedals) = (rng.between(-540, 540), Pedals.all[rng.below(4)])
    for _ in 0..rng.below(80) {
      move = Move { wheel, pedals, is_step_due: rng.chance(0.7) }
      make_move(edit drive, move)
      progress = progress.after(site.field, move) else panic("the pitch is too far to reach")
    }

    drive.advance(wheel, none)
    expect Drive.from_progress(site, progress, wheel) == drive
  }

  expect drive.bumps.size > 2 and drive.pulls > 2
}
