import ../rules/field { bounds }

test "thirty thousand people stand inside the hedge, and off the tents" {
  game = Game(each(0, 5))
  crowd = Crowd(game)
  tents = game.drive.site.field.hazards.filter(hazard => hazard.thing == :tent)
  expect crowd.people.size == 30_000
  for person in crowd.people.items() {
    expect bounds.distance_to(person.at.to_f64()) == 0.0
    expect tents.all(tent => (tent.at - person.at.to_f64()).length() > 1.5)
  }
}
