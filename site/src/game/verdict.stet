// What the campsite makes of it.

pub type Drivers = player | warden | both

pub data Verdict { title: Text, remark: Text }

// Slips are pulls forward and bumps, added together.
pub table verdict_on(drivers: Drivers, slips: Int) -> Verdict {
  :warden | _      => say("That's how it's done", "The warden didn't even put his tea down.")
  :both   | _      => say("A joint effort", "The warden would like it known which part was his.")
  :player | 0      => say("One perfect reverse", "Thirty thousand people are very disappointed.")
  :player | 1..=2  => say("Not bad, considering", "Keith would have come in from the other side.")
  :player | 3..=5  => say("Well, it's in", "The grass should be back by August.")
  :player | 6..=11 => say("Like a ploughing match", "Someone is already selling postcards.")
  :player | _      => say("A local legend", "They have all booked the same week next year.")
}

fn say(title: Str, remark: Str) -> Verdict { Verdict { title, remark } }

test "only a faultless, unaided reverse is called perfect" (drivers: Drivers, slips: u8) {
  is_praised = verdict_on(drivers, slips).title == "One perfect reverse"
  expect is_praised == (slips == 0 and drivers == :player)
}
