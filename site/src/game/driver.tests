// Returns the steps that were taken.
fn hold_for(edit driver: Driver, control: Control, ticks: Int) -> List<Gear> {
  var steps = List<Gear>()
  driver.hold(control)
  for _ in 0..ticks {
    if driver.tick() {
      steps.push(driver.pedal() else panic("a step needs a pedal"))
    }
  }

  driver.release(control)
  expect not driver.tick()
  steps
}

test "a tap nudges the wheel, a long press winds it to the lock, and it stays where it's left" {
  var driver = Driver()
  expect hold_for(edit driver, :right, 6).is_empty()
  _ = hold_for(edit driver, :reverse, 60)
  expect driver.wheel() == 11
  _ = hold_for(edit driver, :left, 120)
  expect driver.wheel() == -540
}

test "a pedal moves the rig off gently, and stops it at once" {
  var driver = Driver()
  expect hold_for(edit driver, :reverse, 12) == List.filled(3, Gear.reverse)
  expect hold_for(edit driver, :forward, 60) == List.filled(48, Gear.forward)
}

test "both pedals at once do nothing" {
  var driver = Driver()
  driver.hold(:forward)
  expect hold_for(edit driver, :reverse, 60).is_empty()
}
