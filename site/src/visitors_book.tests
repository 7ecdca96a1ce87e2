// Tests of the visitors' book on the page. Each second of driving takes about one to test.
import test_tabs { BrowserTab, css, open_tab, wait }
import ./game/drives { bump, driven, pause, saved_drive, shunt, through_dunes, tidy }
import ./game/game { Game }
import ./game/saved
import ./readings {
  flag_pointer, hint, lit_pedals, meadow, rows, rows_of_open_book, sandy_bottom, site, tallies,
  verdict, wheel,
}
import ./visit { Visit, choose, is_mud, is_pink, is_white }

with test_tabs

// What shows of where the rig is, and of what the driver is doing.
fn readings(tab: BrowserTab) -> List<Text> {
  [flag_pointer(tab), wheel(tab) else ""][..] + lit_pedals(tab) + tallies(tab)
}

fn shows_warning(tab: BrowserTab) -> Bool {
  tab.press("b")
  is_shown = tab.has_text(css(".book"), "aren't being saved")
  tab.press("escape")
  is_shown
}

fn start_again(edit visit: Visit) {
  visit.tab.click("Have another go")
  visit.game = Game(visit.game.number)
}

test "a new book has six rows to drive, and one more for a later site while you're there" {
  tab = open_tab("/")
  expect rows(tab) == [
    "1. Buttercup Meadow Not yet Drive", "2. Sandy Bottom Not yet Drive",
    "3. Drizzlecombe Farm Not yet Drive", "4. The Rally Field Not yet Drive",
    "5. Sunset View Not yet Drive", "6. Late Arrivals Not yet Drive",
  ]

  for _ in 0..6 { tab.press("n") }
  expect rows(tab)[6..] == ["7. Buttercup Meadow Not yet Drive"]
  choose(tab, sandy_bottom, "Drive")
  expect site(tab) == sandy_bottom and rows(tab).size == 6
}

test "the book opens from the toolbar, and keys and fingers don't drive until it's closed" {
  tab = open_tab("/")
  tab.key_down("down")
  tab.click("The visitors' book")
  expect lit_pedals(tab).is_empty()
  tab.key_up("down")
  tab.key_down("up")
  tab.press("n")
  expect lit_pedals(tab).is_empty() and site(tab) == meadow

  tab.key_up("up")
  tab.click("Close")
  tab.key_down("up")
  expect lit_pedals(tab) == ["↑ Forward"]
}

test "a pointer that was down when the book opened doesn't steer after it" {
  set_time_limit(30m)
  tab = Visit(width: 400, height: 400).tab
  tab.point_at("Reverse", 50.0, 30.0)
  tab.pointer_down()
  _ = rows(tab)
  tab.point_at("Reverse", 90.0, 30.0)
  wait(200ms)
  expect wheel(tab) == "0"
  expect lit_pedals(tab).is_empty()
}

test "each verdict gives its distance, and only a better drive goes in the book" {
  set_time_limit(30m)
  var visit = Visit()
  tab = visit.tab
  visit.follow(shunt)
  expect verdict(tab) == ["Not bad, considering", "36.1 m", "A new best"]

  start_again(edit visit)
  visit.follow(bump)
  expect verdict(tab) == ["Not bad, considering", "58.8 m"]
  expect rows(tab)[0] == "{meadow} Not bad, considering 1 pull, 0 bumps, 36.1 m Watch Drive"

  start_again(edit visit)
  visit.follow(tidy)
  expect verdict(tab) == ["One perfect reverse", "33.2 m", "A new best"]

  start_again(edit visit)
  visit.follow(tidy)
  expect verdict(tab) == ["One perfect reverse", "33.2 m"]
  expect rows(tab)[0] == "{meadow} One perfect reverse 0 pulls, 0 bumps, 33.2 m Watch Drive"

  entered = rows(tab)
  for _ in 0..2 { tab.press("n") }
  tab.reload()
  expect site(tab) == "3. Drizzlecombe Farm" and rows(tab) == entered and not shows_warning(tab)
}

test "a replay stands still under the book, and a tap on a key starts its site afresh" {
  set_time_limit(30m)
  var visit = Visit(width: 400, height: 640)
  tab = visit.tab
  visit.follow(shunt)
  entered = rows(tab)
  choose(tab, meadow, "Watch")
  wait(10s)
  expect hint(tab).contains("replay") and tallies(tab) == ["30,400", "1", "0"]
  before = readings(tab)
  expect lit_pedals(tab).has("↓ Reverse") and wheel(tab) == "-112"

  tab.press("b")
  tab.press("left")
  wait(5s)
  expect readings(tab) == before
  tab.press("escape")
  wait(100ms)
  expect wheel(tab) == "-112"
  wait(5s)
  expect wheel(tab) == "-294"

  tab.press("left")
  wait(4s)  // By then the view has closed in, so the pointer shows.
  at_start = readings(tab)
  expect flag_pointer(tab) == "Flag 32 m" and tallies(tab) == ["30,000", "0", "0"]
  expect lit_pedals(tab).is_empty() and hint(tab).contains("Reverse to")
  wait(3s)
  expect readings(tab) == at_start and rows(tab) == entered
}

test "two tabs keep the better entry from either, and lose none" {
  set_time_limit(30m)
  var first = Visit(width: 400, height: 640), second = Visit(width: 400, height: 640)
  second.tab.hide()
  first.follow(tidy)
  expect verdict(first.tab) == ["One perfect reverse", "33.2 m", "A new best"]
  first.tab.press("b")
  first.tab.hide()

  second.tab.show()
  second.follow(shunt)
  expect verdict(second.tab) == ["Not bad, considering", "36.1 m"]
  second.skip_to(1)
  second.follow(through_dunes)
  expect verdict(second.tab) == ["One perfect reverse", "54.1 m", "A new best"]
  both = [
    "{meadow} One perfect reverse 0 pulls, 0 bumps, 33.2 m Watch Drive",
    "{sandy_bottom} One perfect reverse 0 pulls, 0 bumps, 54.1 m Watch Drive",
  ]

  // The first tab's book has been open all along.
  first.tab.show()
  expect rows_of_open_book(first.tab)[..2] == both and rows(second.tab)[..2] == both
  for tab in [first.tab, second.tab] {
    tab.reload()
    expect rows(tab)[..2] == both
  }
}

test "an entry that another tab overwrites with a worse one is saved again, but a tie isn't" {
  set_time_limit(2m)
  tab = open_tab("/")
  (best, as_good) = (saved_drive(tidy), saved_drive(tidy[..1] + [pause(1s)] + tidy[1..]))
  tab.store(:local, "entry/0", best)
  tab.store(:local, "entry/0", saved_drive(shunt))
  expect tab.stored(:local, "entry/0") == best
  tab.store(:local, "entry/0", as_good)
  expect tab.stored(:local, "entry/0") == as_good and as_good != best
}

test "a drive is judged against what another tab saved unheard, and can replace a damaged one" {
  set_time_limit(30m)
  (text, is_new_best) = each((saved_drive(tidy), false), (saved_drive(tidy).replace("]", ""), true))
  var visit = Visit(width: 400, height: 640)
  visit.tab.store(:local, "entry/0", text, is_heard: false)
  visit.follow(shunt)
  expect verdict(visit.tab)[1] == "36.1 m" and verdict(visit.tab).has("A new best") == is_new_best
  visit.tab.reload()
  expect rows(visit.tab)[0].contains(if is_new_best { "1 pull, 0 bumps" } else { "0 pulls" })
}

test "a damaged entry is left out, and the others stay" {
  set_time_limit(2m)
  tab = open_tab("/")
  text = saved_drive(bump)
  tab.store(:local, "entry/0", text)
  tab.store(:local, "entry/1", saved_drive(through_dunes, 1))
  for key in ["entry/", "entry/-1", "entry/two", "entry/99999999999999999999", "entry/8"] {
    tab.store(:local, key, text)
  }

  expect rows(tab)[0] == "{meadow} Not bad, considering 1 pull, 1 bump, 58.8 m Watch Drive"
  damaged = each(text.replace(`"bumps":1`, `"bumps":0`), text.cut_last(',').0 + "]}")
  tab.store(:local, "entry/0", damaged)
  tab.reload()
  expect rows(tab)[0] == "{meadow} Not yet Drive" and rows(tab).size == 6
  choose(tab, sandy_bottom, "Watch")
  expect site(tab) == sandy_bottom and hint(tab).contains("replay")
}

test "with the storage full, an entry can be watched, and is saved once there's room" {
  set_time_limit(30m)
  var visit = Visit(width: 400, height: 640)
  tab = visit.tab
  expect not shows_warning(tab)
  tab.set_storage_full(true)
  visit.follow(tidy)
  expect verdict(tab) == ["One perfect reverse", "33.2 m", "A new best"]
  expect shows_warning(tab) and tab.stored(:local, "entry/0") is none
  choose(tab, meadow, "Watch")
  wait(5s)
  expect hint(tab).contains("replay") and lit_pedals(tab).has("↓ Reverse")

  tab.set_storage_full(false)
  expect not shows_warning(tab)
  tab.reload()
  expect rows(tab)[0].contains("33.2 m")
}

test "the page opens at the site that was last chosen or driven at, in any tab" {
  set_time_limit(2m)
  (first, second) = (open_tab("/"), open_tab("/"))
  first.store(:local, "entry/0", saved_drive(tidy))
  second.press("n")
  (key, is_chosen) = each(
    ("left", true),
    ("down", true),
    ("r", true),
    ("p", true),
    ("Steering wheel", true),
    ("Drive", true),
    ("Watch", true),
    ("m", false),
    ("b", false),
    ("?", false),
  )
  match key {
    "Drive" | "Watch" => choose(first, meadow, key)
    "Steering wheel" => first.click(key)
    else => first.press(key)
  }

  second.reload()
  expect site(second) == if is_chosen { meadow } else { sandy_bottom }
}

test "if the saved site is damaged, the page opens at the first" {
  tab = open_tab("/")
  tab.store(:local, "site", "13")
  tab.reload()
  expect site(tab) == "14. Sandy Bottom"
  tab.store(
    :local,
    "site",
    each("", "-1", "1.5", "two", "[1]", "72057594037927936", "99999999999999999999"),
  )
  tab.reload()
  expect site(tab) == meadow
}

test "nothing that the warden has a hand in goes in the book" {
  set_time_limit(30m)
  tab = Visit(width: 400, height: 400).tab
  tab.press("p")
  wait(22s)
  expect verdict(tab) == ["That's how it's done", "33.0 m"]

  tab.press("p")
  wait(19s)
  tab.key_down("down")
  wait(4s)
  expect verdict(tab)[0] == "A joint effort" and verdict(tab).size == 2
  expect rows(tab)[0] == "{meadow} Not yet Drive" and tab.stored_keys(:local) == ["site"]
}

test "the warden tours from the saved site, and that saves nothing" {
  set_time_limit(30m)
  tab = Visit(width: 400, height: 400).tab
  choose(tab, sandy_bottom, "Drive")
  tab.reload()
  expect site(tab) == sandy_bottom
  wait(60s)
  expect site(tab) == "3. Drizzlecombe Farm"
  tab.reload()
  expect site(tab) == sandy_bottom and tab.stored_keys(:local) == ["site"]
}

test "after a reload, a replay winces, bumps and pulls away, and ends as the drive did" {
  set_time_limit(30m)
  var visit = Visit()
  tab = visit.tab
  original = driven(bump[..1] + [pause(30s)] + bump[1..])
  entry = original.entry() else panic("it parks")
  tab.store(:local, "entry/0", saved.text_of_entry(entry))
  tab.reload()
  visit.pass(200ms, is_drawn: false)
  choose(tab, meadow, "Watch")
  visit.game = Game.replaying(entry)

  visit.pass(6s)
  expect visit.percent(visit.middle_of_wince(), 1.5, is_pink) > 30
  while tallies(tab) == ["30,000", "0", "0"] { visit.pass(100ms, is_drawn: false) }
  expect tallies(tab) == ["30,000", "0", "1"]
  visit.pass(2s, is_drawn: false)
  expect tallies(tab) == ["30,400", "1", "1"] and lit_pedals(tab).has("↑ Forward")

  visit.pass(32s)
  expect verdict(tab) == ["Not bad, considering", "58.8 m"] and tallies(tab) == ["30,400", "1", "1"]
  expect visit.percent(original.drive.rig.caravan().center, 1.0, is_white) > 40
  for index in 0..12 {
    expect visit.percent(original.trail.ruts[index * 61].to.to_f64(), 0.3, is_mud) > 0
  }

  expect tab.stored(:local, "entry/0") == saved.text_of_entry(entry)
}
