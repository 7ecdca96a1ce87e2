// Tests that keys, fingers and the mouse work the wheel and the pedals.
import random
import test_tabs { BrowserTab, css, open_tab, wait }
import ./readings { flag_pointer, hint, lit_pedals, tallies, wheel }
import ./visit { Visit, is_pink }

with test_tabs

test "dragging the wheel only steers, and a press on the crowd or a pedal drives too" {
  set_time_limit(30m)
  var visit = Visit()
  expect hint(visit.tab).contains("If anyone winces")
  visit.drag("Steering wheel", -100.0, 4s)
  expect wheel(visit.tab) == "-140"
  expect flag_pointer(visit.tab) == "Flag 32 m"

  visit.drag(css("canvas"), 500.0, 5s)
  expect wheel(visit.tab) == "540"
  expect visit.tab.is_visible("Jackknifed. Pull forward to straighten up.")

  visit.drag("Forward", 0.0, 1s)
  expect tallies(visit.tab) == ["30,400", "1", "0"]
  expect lit_pedals(visit.tab).is_empty()
}

test "the letter keys drive as the arrows do, and leaving the window lets go of them" {
  set_time_limit(30m)
  tab = Visit().tab
  for (key, degrees) in [("a", "-540"), ("d", "540")] {
    tab.key_down(key)
    wait(3s)
    tab.key_up(key)
    expect wheel(tab) == degrees
  }

  tab.key_down("w")
  expect lit_pedals(tab) == ["↑ Forward"]
  tab.key_up("w")
  tab.key_down("s")
  expect lit_pedals(tab) == ["↓ Reverse"]
  tab.hide()
  tab.show()
  expect lit_pedals(tab).is_empty()
}

// How much farther off the flag is after two seconds, by its pointer.
fn meters_pulled_away(tab: BrowserTab) -> Int {
  before = meters_to_flag(tab)
  wait(2s)
  meters_to_flag(tab) - before
}

fn meters_to_flag(tab: BrowserTab) -> Int {
  flag_pointer(tab).words().list()[1].to_int() else panic("it has no number")
}

test "an arrow key doesn't drive while Ctrl, Alt or Meta is held" {
  set_time_limit(30m)
  var visit = Visit(width: 400, height: 640)
  visit.pass(3s, is_drawn: false)
  tab = visit.tab
  for modifier in ["ctrl", "alt", "meta"] {
    tab.key_down(modifier)
    tab.key_down("up")
    wait(1s)
    expect lit_pedals(tab).is_empty() and meters_to_flag(tab) == 32
    expect tallies(tab) == ["30,000", "0", "0"]
    tab.key_up("up")
    tab.key_up(modifier)
  }

  visit.hold(:forward, 1s, is_drawn: false)
  expect meters_to_flag(tab) > 32 and tallies(tab) == ["30,400", "1", "0"]
}

test "a thumb on Reverse keeps it held after the other has steered on the crowd" {
  tab = open_tab("/")
  tab.finger_down("Reverse", 50.0, 30.0, finger: 1)
  tab.finger_down(css("canvas"), 400.0, 300.0, finger: 2)
  tab.finger_move(css("canvas"), 450.0, 300.0, finger: 2)
  tab.finger_up(finger: 2)
  expect lit_pedals(tab) == ["↓ Reverse"]
  tab.finger_up(finger: 1)
  expect lit_pedals(tab).is_empty()
}

test "with a thumb on Forward, the other only steers on the crowd, until it's lifted" {
  set_time_limit(30m)
  var visit = Visit()
  visit.pass(3s, is_drawn: false)
  tab = visit.tab
  tab.finger_down("Forward", 50.0, 30.0, finger: 1)
  tab.finger_down(css("canvas"), 400.0, 300.0, finger: 2)
  tab.finger_move(css("canvas"), 450.0, 300.0, finger: 2)
  expect lit_pedals(tab) == ["↑ Forward"]
  expect meters_pulled_away(tab) >= 2
  expect wheel(tab) == "70"

  tab.finger_up(finger: 1)
  tab.finger_move(css("canvas"), 500.0, 300.0, finger: 2)
  expect lit_pedals(tab).is_empty() and meters_pulled_away(tab) == 0
  expect wheel(tab) == "140"

  tab.finger_up(finger: 2)
  tab.finger_down(css("canvas"), 400.0, 300.0, finger: 2)
  expect lit_pedals(tab) == ["↓ Reverse"]
  expect tallies(tab) == ["30,400", "1", "0"]
}

test "Forward takes over from a finger on the crowd, but not from the key for Reverse" {
  set_time_limit(30m)
  var visit = Visit()
  visit.pass(3s, is_drawn: false)
  visit.tab.finger_down(css("canvas"), 400.0, 300.0)
  expect meters_pulled_away(visit.tab) <= -2
  visit.tab.key_down("up")
  expect lit_pedals(visit.tab) == ["↑ Forward"]
  expect meters_pulled_away(visit.tab) >= 2

  visit.tab.key_down("down")
  expect lit_pedals(visit.tab) == ["↑ Forward", "↓ Reverse"]
  expect meters_pulled_away(visit.tab) == 0

  // The rig is back at the start, where the twin is, and they're wincing at what's behind it.
  visit.pass(2s)
  expect visit.percent(visit.middle_of_wince(), 1.5, is_pink) > 30
}

// The ways to hold a pedal. `target` is a key, or else what a finger is put on.
table Press     | target: Str | is_key: Bool | pedal: Str {
  up            | "up"        | true         | "↑ Forward"
  w             | "w"         | true         | "↑ Forward"
  on_forward    | "Forward"   | false        | "↑ Forward"
  down          | "down"      | true         | "↓ Reverse"
  s             | "s"         | true         | "↓ Reverse"
  on_reverse    | "Reverse"   | false        | "↓ Reverse"
  on_crowd      | "canvas"    | false        | "↓ Reverse"
  also_on_crowd | "canvas"    | false        | "↓ Reverse"
}

// `history` has what was down after each step. A press on the crowd doesn't count if Forward has
// been down at any time since it began.
fn is_on_pedal(press: Press, history: [Set<Press>]) -> Bool {
  if press.target != "canvas" { return true }
  began = history.find_last_where(pressed => not pressed.has(press)) else panic("it starts empty")
  not history[began + 1..].any(pressed => pressed.any(other => other.pedal == "↑ Forward"))
}

test "in any order of keys and fingers, a pedal is down just while one of them is on it" {
  set_time_limit(10m)
  tab = open_tab("/")
  var rng = random.new(each(0..3)), pressed = Set<Press>()
  var history: List<Set<Press>> = [pressed]
  for _ in 0..80 {
    // Letting go is the likelier step, or else Forward would nearly always be down.
    choices = Press.all[..]
      + Press.all.filter(press => pressed.has(press)).flat_map(press => [press, press])
    press = choices[rng.below(choices.size)]
    finger = Int(press) + 1
    if pressed.has(press) {
      pressed.swap_remove(press)
      if press.is_key { tab.key_up(press.target) } else { tab.finger_up(finger: finger) }
    } else {
      pressed.add(press)
      if press.is_key {
        tab.key_down(press.target)
      } else if press.target == "canvas" {
        tab.finger_down(css(press.target), 400.0, 300.0, finger: finger)
      } else {
        tab.finger_down(press.target, 50.0, 30.0, finger: finger)
      }
    }

    history.push(pressed)
    for pedal in ["↑ Forward", "↓ Reverse"] {
      is_down = pressed.any(other => other.pedal == pedal and is_on_pedal(other, history))
      expect lit_pedals(tab).has(pedal) == is_down
    }
  }
}

test "a pointer that's lifted after its control has gone doesn't go on steering" {
  set_time_limit(30m)
  var visit = Visit()
  visit.tab.press("p")
  wait(19s)
  visit.drag("Reverse", 0.0, 6s)
  expect visit.tab.is_visible("A joint effort")

  visit.tab.click("Have another go")
  for x in [300.0, 500.0] { visit.tab.point_at(css("canvas"), x, 300.0) }
  wait(200ms)
  expect wheel(visit.tab) == "0"
}
