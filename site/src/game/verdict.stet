// What the campsite makes of it. Slips are pulls forward and bumps, added together.

pub data Verdict { title: Text, remark: Text }

pub table verdict_on(was_helped: Bool, slips: Int) -> Verdict {
  true  | 0      => say("That's how it's done", "The warden didn't even put his tea down.")
  true  | _      => say("A joint effort", "The warden would like it known which part was his.")
  false | 0      => say("One perfect reverse", "Thirty thousand people are bitterly disappointed.")
  false | 1..=2  => say("Not bad, considering", "Keith would have come in from the other side.")
  false | 3..=5  => say("Well, it's in", "The grass should be back by August.")
  false | 6..=11 => say("Like a ploughing match", "Someone is already selling postcards.")
  false | _      => say("A local legend", "They have all booked the same week next year.")
}

fn say(title: Str, remark: Str) -> Verdict { Verdict { title, remark } }

test "only a faultless, unaided reverse is called perfect" (was_helped: Bool, slips: u8) {
  expect (verdict_on(was_helped, slips).title == "One perfect reverse")
    == (slips == 0 and not was_helped)
}
