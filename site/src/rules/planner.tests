test "any number has a site, with tents, plenty to hit, and a fair way to go" (number: Size) {
  site = plan(number)
  expect site.field.hazards.count(hazard => hazard.thing == :tent) == 34
  expect site.field.hazards.size > 100
  expect (site.field.pitch.center - site.start.caravan().center).length() > 20.0
}

test "the perfect reverse never asks for more than 10 degrees of wheel in a step" {
  wheels = plan(each(0..40)).perfect_reverse
  expect wheels[0] == 0
  for index in 1..wheels.size { expect (wheels[index] - wheels[index - 1]).abs() <= 10 }
}

test "no site can be done without steering, and the crowd knows that from the start" {
  site = plan(each(0..40))
  expect Curve(site.field, site.start, 0, :reverse).outcome is :bump(_)
}

test "a site is the same each time, and later ones are longer" {
  expect plan(3) == plan(3)
  expect plan(5).perfect_reverse.size > 2 * plan(0).perfect_reverse.size
}
