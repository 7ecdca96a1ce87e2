import ./rig { step_length }

fn shown_after(steps: Size) -> Text {
  Score { pulls: 0, bumps: 0, distance: distance_of(steps) }.distance_text()
}

expect [0, 1, 2, 5, 1107, 40_001, 40_010].map(shown_after)
  == ["0.0 m", "0.0 m", "0.1 m", "0.2 m", "33.2 m", "1,200.0 m", "1,200.3 m"]

test "a distance is within 5 centimeters of the steps' length" (steps: u16) {
  expect (F64(distance_of(steps)) / 10.0).is_near(F64(steps) * step_length, 0.0501)
}
