// Tests of leaving the page partway through an attempt. Each second of driving takes about one.
import test_tabs { BrowserTab, css, open_blank_tab, open_tab, wait }
import ./game/driver { Control }
import ./game/drives { Leg, bump, driven, saved_drive, shuttle, tidy }
import ./game/game { Game }
import ./game/saved
import ./readings {
  flag_pointer, hint, lit_pedals, meadow, rows, sandy_bottom, site, tallies, verdict, wheel,
}
import ./visit { Visit, choose, is_mud, is_pink }

with test_tabs

const welcome_back = "You're back where you left off."

fn new_visit() -> Visit { Visit(width: 400, height: 640) }

fn drive(edit visit: Visit, pedal: Control, time: Duration) {
  visit.follow([Leg { wheel: 0, pedal, time }])
}

// The twin comes back from its own attempt, and not from what the page kept.
fn reload(edit visit: Visit) {
  visit.tab.reload()
  visit.game = Game.restored(visit.game.attempt() else panic("the twin hasn't moved"))
    else panic("it was refused")
}

// No sign gives the distance before you park, so this is in tenths of a meter from what's kept.
fn kept_distance(tab: BrowserTab) -> Int? {
  saved.attempt_from(try tab.stored(:local, "attempt"))?.score.distance
}

fn is_at_start(tab: BrowserTab, name: Str) -> Bool {
  site(tab) == name and tallies(tab) == ["30,000", "0", "0"] and hint(tab) != welcome_back
}

// It has reversed into the barbecue.
fn open_after_bump() -> BrowserTab {
  tab = open_blank_tab()
  attempt = driven(bump[..1]).attempt() else panic("it has moved")
  tab.store(:local, "attempt", saved.text_of_attempt(attempt))
  tab.visit("/")
  expect hint(tab) == welcome_back and tallies(tab) == ["30,000", "0", "1"]
  tab
}

test "a bump comes back with its wince, and leaning on it costs no other" {
  set_time_limit(30m)
  var visit = Visit()
  tab = visit.tab
  drive(edit visit, :reverse, 8s)
  reload(edit visit)
  visit.pass(500ms)
  expect tallies(tab) == ["30,000", "0", "1"] and hint(tab) == welcome_back
  expect flag_pointer(tab) == "Flag 22 m" and kept_distance(tab) == 128

  // People stand back from the barbecue, so this takes in the first ring.
  expect visit.percent(visit.middle_of_wince(), 7.0, is_pink) > 20

  drive(edit visit, :reverse, 1s)
  expect tallies(tab) == ["30,000", "0", "1"] and kept_distance(tab) == 128
  expect hint(tab).starts_with("You've hit something")
}

test "coming back adds no pull and no distance" {
  set_time_limit(30m)
  var visit = new_visit()
  tab = visit.tab
  drive(edit visit, :forward, 1s)
  reload(edit visit)
  drive(edit visit, :forward, 1s)
  expect tallies(tab) == ["30,400", "1", "0"]

  drive(edit visit, :reverse, 1s)
  for _ in 0..2 { reload(edit visit) }
  drive(edit visit, :forward, 1s)
  expect tallies(tab) == ["30,800", "2", "0"] and kept_distance(tab) == 58
}

test "a drive that's left before its last straight parks with all its tracks, and is then forgotten" {
  set_time_limit(30m)
  (legs, turn, title, distance, counts) = each(
    (tidy, "-294", "One perfect reverse", "33.2 m", "30,000 0 0"),
    (bump, "-49", "Not bad, considering", "58.8 m", "30,400 1 1"),
  )
  var visit = Visit()
  tab = visit.tab
  visit.follow(legs[..legs.size - 1])
  reload(edit visit)
  expect wheel(tab) == turn

  visit.follow(legs[legs.size - 1..])
  visit.pass(2s)
  expect verdict(tab) == [title, distance, "A new best"] and tallies(tab).join(" ") == counts
  for index in 0..12 {
    expect visit.percent(visit.game.trail.ruts[index * 37].to.to_f64(), 0.3, is_mud) > 0
  }

  tab.reload()
  expect is_at_start(tab, meadow) and hint(tab).starts_with("Reverse to the flag")
}

test "a rig that was moving comes back standing still, though its key is still down" {
  set_time_limit(30m)
  tab = new_visit().tab
  tab.key_down("down")

  // If the page were killed with no warning, it would be less than a second out of date.
  for tenths in 1..=50 {
    wait(100ms)
    if tenths > 15 {
      expect (kept_distance(tab) else 0) >= (tenths - 10) * 18 / 10 - 4
    }
  }

  tab.reload()
  distance = kept_distance(tab) else 0
  expect 68 <= distance <= 86 and hint(tab) == welcome_back
  before = flag_pointer(tab)
  tab.key_repeat("down")
  expect lit_pedals(tab).is_empty()
  wait(5s)
  expect flag_pointer(tab) == before and before != ""
  expect kept_distance(tab) == distance and hint(tab) == welcome_back
}

test "a wheel that has just stopped is kept exactly, with the finger still on it" {
  tab = open_after_bump()
  tab.point_at("Steering wheel", 20.0, 30.0)
  tab.pointer_down()
  tab.point_at("Steering wheel", 70.0, 30.0)
  match each(0..3) {
    0 => tab.reload()
    1 => tab.close()
    else => tab.hide()
  }

  expect wheel(open_tab("/")) == "70"
}

test "R and N forget an attempt that has just been driven" {
  set_time_limit(30m)
  var visit = new_visit()
  for (key, name) in [("r", meadow), ("n", sandy_bottom)] {
    visit.tab.key_down("down")
    wait(3s)
    expect kept_distance(visit.tab) is not none
    visit.tab.press(key)
    visit.tab.key_up("down")
    visit.tab.reload()
    expect is_at_start(visit.tab, name)
  }
}

test "only choosing a site forgets the attempt" {
  set_time_limit(2m)
  tab = open_after_bump()
  tab.store(:local, "entry/0", saved_drive(tidy))
  (key, is_forgotten) = each(
    ("Drive", true),
    ("Watch", true),
    ("r", true),
    ("p", true),
    ("m", false),
    ("b", false),
    ("?", false),
    ("left", false),
    ("ctrl+r", false),
    ("meta+r", false),
  )
  if key is "Drive" | "Watch" { choose(tab, meadow, key) } else { tab.press(key) }
  tab.reload()
  expect if is_forgotten { is_at_start(tab, meadow) } else { hint(tab) == welcome_back }
}

test "the page opens as the tab that was last driven in was left, and neither moves the other" {
  set_time_limit(30m)
  var first = new_visit()
  drive(edit first, :reverse, 3s)
  var second = new_visit()
  wait(200ms)
  before = first.tab.texts(css(".flag-pointer, .sign"))
  expect second.tab.texts(css(".flag-pointer, .sign")) == before
  expect kept_distance(second.tab) == 50 and hint(second.tab) == welcome_back

  second.skip_to(1)
  drive(edit second, :forward, 1s)
  expect first.tab.texts(css(".flag-pointer, .sign")) == before
  first.tab.reload()
  expect site(first.tab) == sandy_bottom and tallies(first.tab) == ["30,400", "1", "0"]
}

test "a tab that's touched again puts its own attempt back" {
  set_time_limit(2m)
  (first, second) = (open_after_bump(), open_tab("/"))
  second.press("n")
  first.press("left")
  second.reload()
  expect site(second) == meadow and tallies(second) == ["30,000", "0", "1"]
}

test "the warden's parking in another tab doesn't forget the attempt" {
  set_time_limit(30m)
  var first = new_visit(), second = new_visit()
  second.tab.press("p")
  drive(edit first, :forward, 1s)
  first.tab.close()
  wait(22s)
  expect verdict(second.tab)[0] == "That's how it's done"
  second.tab.reload()
  expect tallies(second.tab) == ["30,400", "1", "0"]
}

test "if the kept attempt is nonsense, the page opens at the start of its site" {
  set_time_limit(30m)
  var visit = new_visit()
  visit.skip_to(1)
  drive(edit visit, :forward, 1s)
  visit.tab.close()
  tab = open_tab("/")
  expect site(tab) == sandy_bottom and tallies(tab) == ["30,400", "1", "0"]
  text = tab.stored(:local, "attempt") else panic("it's kept")
  for nonsense in ["", "nonsense", text.replace(`"wheel":0`, `"wheel":9`), text.cut(',').0] {
    tab.store(:local, "attempt", nonsense)
    tab.reload()
    expect is_at_start(tab, sandy_bottom)
  }
}

test "once the storage is full, an earlier part of the attempt doesn't come back" {
  set_time_limit(30m)
  var visit = new_visit()
  drive(edit visit, :reverse, 2s)
  expect kept_distance(visit.tab) == 32
  visit.tab.set_storage_full(true)
  drive(edit visit, :reverse, 3s)
  visit.tab.reload()
  expect is_at_start(visit.tab, meadow)
}

test "an attempt of 1,200.0 m comes back, and is forgotten once it goes further" {
  set_time_limit(30m)
  var visit = new_visit()
  visit.tab.store(:local, "attempt", saved.text_of_attempt(shuttle(40_001)))
  visit.tab.reload()
  expect tallies(visit.tab) == ["50,150", "200", "0"] and hint(visit.tab) == welcome_back
  drive(edit visit, :reverse, 300ms)
  visit.tab.reload()
  expect is_at_start(visit.tab, meadow)
}

test "an attempt that's carried on past 1,200.0 m parks, but is too long for the book" {
  set_time_limit(30m)
  var visit = new_visit()
  tab = visit.tab
  tab.store(:local, "attempt", saved.text_of_attempt(shuttle(40_000)))
  tab.reload()
  visit.follow(tidy)
  expect verdict(tab) == ["A local legend", "1,233.2 m", "Too long for the book"]
  expect rows(tab)[0] == "{meadow} Not yet Drive" and tab.stored_keys(:local) == ["site"]
}

// Attempts like this are in people's browsers, so it has to go on opening.
const attempt_saved_earlier = `2105496183 {"site":1,"was_helped":false,"x":-25.521250704417827,`
  + `"y":-11.653301329630507,"heading":3.1661165975164214,"fold":0,"wheel":0,"pulls":1,"bumps":0,`
  + `"decimeters":1,"moves":[4324,4324,4324,4324,4324,4324,4325,4324,4324,4325,4324,4325]}`

test "an attempt that an earlier version of the page saved comes back, with its pull unfinished" {
  set_time_limit(30m)
  var visit = new_visit()
  tab = visit.tab
  tab.store(:local, "attempt", attempt_saved_earlier)
  tab.reload()
  expect site(tab) == sandy_bottom and hint(tab) == welcome_back
  expect tallies(tab) == ["30,400", "1", "0"]

  drive(edit visit, :forward, 1s)
  expect tallies(tab) == ["30,400", "1", "0"] and kept_distance(tab) == 15
}
