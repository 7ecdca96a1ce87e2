import ../rules/planner
import ./game { Game }

// The route's bends go left and right in turn, so a new one begins when the fold changes sides.
fn bends_at(number: Size) -> Int {
  var bends = 0, side = 0.0
  for rig in planner.plan(number).route() {
    if rig.fold.abs() > 0.15 and rig.fold * side <= 0.0 { (bends, side) = (bends + 1, rig.fold) }
  }

  bends
}

expect [0, 6].map(bends_at) == [1, 4]

test "a notice only speaks of a gentle route, or of one bend, where there's just one" {
  set_time_limit(2m)
  number = each(0..999)
  notice = notice_for(number).lower_ascii()
  if notice.contains("gentle") or notice.contains("one bend") { expect bends_at(number) == 1 }
}

test "the first six sites have their notices" {
  expect List.filled_by(6, notice_for) == [
    "One gentle bend. Nobody is watching.",
    "Five minutes from the beach, which is empty today.",
    "They've been out here since six, in this.",
    "The owners' club is holding its national rally.",
    "Not one of them is looking at the sunset.",
    "Please keep noise to a minimum after ten.",
  ]
}

test "the warden parks at the seventh site in 92.6 m" {
  set_time_limit(2m)
  var game = Game(6)
  game.hand_to_warden()
  while not game.drive.is_parked() { game.tick() }
  expect game.drive.score().distance_text() == "92.6 m"
}
