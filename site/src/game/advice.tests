import ../rules/fixtures { site_with, tap_at }
import ../rules/planner
import ./driver { Driver }

test "someone at the keyboard who does as they're told, four times a second, parks in one" {
  set_time_limit(4m)
  var drive = Drive(planner.plan(each(0..12))), driver = Driver()
  for _ in 0..400 {
    driver.release_all()
    driver.hold(:reverse)
    match advice_for(drive) {
      :left_hand_down => driver.hold(:left)
      :right_hand_down => driver.hold(:right)
      :keep_coming | :pull_forward => {}
    }

    for _ in 0..15 {
      is_step_due = driver.tick()
      drive.advance(driver.wheel(), driver.pedal(), is_step_due)
    }
  }

  expect drive.is_parked() and drive.bumps.is_empty()
}

test "someone who's stuck is told to pull forward" {
  var drive = Drive(planner.plan(0))
  wheel = each(0, 540)
  while drive.latest == :rolling { drive.advance(wheel, :reverse) }
  expect advice_for(drive) == :pull_forward
}

test "someone who has driven forward into something isn't told to pull forward" {
  var drive = Drive(planner.plan(0))
  while drive.latest == :rolling { drive.advance(0, :forward) }
  expect advice_for(drive) != :pull_forward
}

test "the advice is the same while Forward is held" (wheel: Wheel, steps: u8) {
  var drive = Drive(site_with([tap_at(-13.0, 3.5), tap_at(3.96, 0.0)]))
  for _ in 0..steps { drive.advance(wheel, :reverse) }
  advice = advice_for(drive)
  drive.advance(drive.wheel, :forward, is_step_due: false)
  expect advice_for(drive) == advice
}
