// Tests of the page as a whole: a first drive, the GPU, the sign and toolbar, and when the warden
// starts. The other .tests files in this folder each take one subject, apart from the helpers in
// readings.tests and visit.tests.
import test_tabs { css, open_tab, wait }
import ./game/drives { tidy }
import ./readings { hint, site, tallies, verdict }
import ./visit { Visit, is_orange, is_pink, is_white }

with test_tabs

test "README.md's first drive goes as it says" {
  set_time_limit(30m)
  var visit = Visit(width: 400, height: 640)
  tab = visit.tab
  tab.press("r")
  visit.pass(3s)
  expect visit.percent(visit.middle_of_wince(), 1.5, is_pink) > 30

  visit.hold(:reverse, 8s, is_drawn: false)
  expect tallies(tab) == ["30,000", "0", "1"]

  tab.press("p")
  wait(22s)
  expect verdict(tab) == ["That's how it's done", "33.0 m"]

  tab.click("Have another go")
  visit.follow(tidy)
  expect verdict(tab) == ["One perfect reverse", "33.2 m", "A new best"]
}

test "without a GPU, the page says so" {
  tab = open_tab("/")
  wait(100ms)
  expect tab.is_visible("This page needs WebGPU.")
}

test "the game carries on after the GPU is lost, and looking around shows the whole field again" {
  set_time_limit(30m)
  var visit = Visit()
  visit.hold(:forward, 3s)
  visit.tab.lose_gpu(missing_for: 1s)
  visit.tab.click("Look around")
  visit.game.is_looking_around = true
  visit.pass(7s)
  expect visit.tab.attribute("Look around", "aria-pressed") == "true"
  expect tallies(visit.tab) == ["30,400", "1", "0"]
  expect visit.percent(visit.game.drive.site.field.pitch.center, 1.5, is_orange) > 50
  expect is_white(visit.color_at(visit.game.drive.rig.caravan().place(-0.3, -0.45)))
}

test "the sign names the site, and the toolbar and its keys move on" {
  tab = open_tab("/")
  expect tab.texts(css(".sign h1, .sign h2")) == ["Left Hand Down a Bit", "1. Buttercup Meadow"]
  expect tab.texts(css(".sign dt")) == ["Watching", "Pulls forward", "Bumps"]
  tab.click("Skip to the next site")
  tab.press("n")
  tab.click("Start again")
  expect site(tab) == "3. Drizzlecombe Farm"
}

test "only the first visit to Buttercup Meadow promises one gentle bend" {
  tab = open_tab("/")
  tab.resize(1100, 700)
  expect tab.texts(css(".sign p")) == ["One gentle bend. Nobody is watching."]
  for number in [7, 13] {
    for _ in 0..6 { tab.press("n") }
    expect site(tab) == "{number}. Buttercup Meadow"
    expect not tab.has_text(css(".sign p"), "gentle")
  }
}

test "whichever control is touched, the warden doesn't start unless he's asked to" {
  set_time_limit(30m)
  tab = Visit(width: 400, height: 400).tab

  // A control that's added has to be tried here too. The ninth is the one that asks him.
  expect tab.count(css("button, [role=slider]")) == 9
  tab.click(
    each(
      "Look around",
      "Start again",
      "Skip to the next site",
      "The visitors' book",
      "How to play",
      "Forward",
      "Steering wheel",
      "Reverse",
    )
  )
  wait(15s)
  expect not hint(tab).contains("warden")
}

test "if nothing is touched, the warden starts by himself, and a tap on the wheel stops him" {
  set_time_limit(30m)
  tab = Visit(width: 400, height: 400).tab
  wait(15s)
  expect hint(tab).contains("warden")
  tab.click("Steering wheel")
  expect hint(tab).contains("Reverse to the flag")
}
