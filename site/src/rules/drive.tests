import ./fixtures { site_from, site_with, tap_at }
import ./geometry { point }
import ./planner

fn hold(edit drive: Drive, wheel: Wheel, gear: Gear, steps: Int) {
  for _ in 0..steps { drive.advance(wheel, gear) }
}

test "reversing blindly brings a wince, and 15 meters later a single bump" {
  var drive = Drive(planner.plan(0))
  hold(edit drive, 0, :forward, 200)
  drive.advance(0, none)
  expect drive.wince() is none
  while drive.wince() is none { drive.advance(0, :reverse) }
  feared = drive.wince() else panic("they're wincing")

  hold(edit drive, 0, :reverse, 499)
  expect drive.bumps.is_empty()
  hold(edit drive, 0, :reverse, 20)
  expect drive.bumps == [feared] and drive.wince() == feared
}

test "pressing on against a tap costs nothing more, but coming back to hit it again does" {
  var drive = Drive(site_with([tap_at(4.5, 0.0)]))
  hold(edit drive, 0, :forward, 30)
  drive.advance(0, none)
  hold(edit drive, 0, :forward, 30)
  expect drive.bumps == [:hazard(0)]

  hold(edit drive, 0, :reverse, 1)
  hold(edit drive, 0, :forward, 30)
  expect drive.bumps == [:hazard(0), :hazard(0)] and drive.knocked() == [tap_at(4.5, 0.0)]
}

test "a rig that's stuck between a tap and a jackknife is only charged for the tap once" {
  var trial = Drive(site_with([]))
  hold(edit trial, 540, :reverse, 300)
  beside_nose = trial.rig.car().place(2.0, -1.27)

  var drive = Drive(site_with([tap_at(beside_nose.x, beside_nose.y)]))
  hold(edit drive, 540, :reverse, 300)
  for _ in 0..3 {
    drive.advance(480, :reverse)
    expect drive.latest == :jackknife
    drive.advance(540, :reverse)
    expect drive.latest == :bump(:hazard(0))
  }

  expect drive.rig == trial.rig and drive.bumps == [:hazard(0)]
}

test "the hedge is charged again only if the rig got half a meter clear of it in between" {
  (room, bumps) = each((0.45, 1), (0.55, 2))
  var drive = Drive(site_from(Rig { axle: point(0.0, 40.0), heading: 0.3 }, []))
  while drive.latest == :rolling { drive.advance(0, :forward) }
  while drive.rig.corners().any(corner => corner.y > 44.0 - room) {
    drive.advance(-540, :forward)
    expect drive.latest == :rolling
  }

  while drive.latest == :rolling { drive.advance(540, :forward) }
  expect drive.bumps == List.filled(bumps, Obstacle.hedge)
}

test "a pull forward counts once, however long it is" {
  var drive = Drive(planner.plan(0))
  hold(edit drive, 0, :forward, 30)
  drive.advance(90, none)
  hold(edit drive, 90, :forward, 30)
  expect drive.pulls == 1

  hold(edit drive, 0, :reverse, 1)
  hold(edit drive, 0, :forward, 1)
  expect drive.pulls == 2
}

test "full lock jackknifes the rig, and pulling forward frees it" {
  var drive = Drive(site_with([]))
  hold(edit drive, 540, :reverse, 300)
  expect drive.latest == :jackknife and drive.wince() is none
  expect drive.rig.fold.abs().to_degrees().is_near(80.0, 1.0)
  hold(edit drive, 0, :forward, 300)
  expect drive.latest == :rolling and drive.rig.fold.abs() < 0.2
}
