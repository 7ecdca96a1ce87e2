// These tests have long time limits, since they compete for a GPU that is drawn in software.
import random
import test_tabs { BrowserTab, css, open_tab, wait }
import ./game/game { Game }
import ./picture/paint { Pose }
import ./picture/sky
import ./readings {
  dialog_count, flag_pointer, hint, lit_pedals, overlays, site, tallies, verdict, wheel,
}
import ./rules/geometry { point }
import ./visit {
  Visit, is_blue, is_brass, is_dark, is_grass, is_green, is_mud, is_orange, is_pink, is_red,
  is_straw, is_violet, is_white,
}

with test_tabs

test "without a GPU, the page says so" {
  tab = open_tab("/")
  wait(100ms)
  expect tab.is_visible("This page needs WebGPU.")
}

test "the view opens on the whole field, and then follows the rig as it's steered" {
  set_time_limit(30m)
  var visit = Visit()
  visit.pass(500ms)
  expect is_green(visit.color_at(point(0.0, -45.5)))

  visit.hold(:left, 600ms)
  visit.hold(:reverse, 3s)
  rig = visit.game.drive.rig
  expect rig.fold > 0.5
  expect is_white(visit.color_at(rig.caravan().place(-0.3, -0.45)))
  expect is_blue(visit.color_at(rig.car().place(1.6, 0.0)))
}

test "hats hide the ground, marshals stand on the pitch, and tents and the flag show above them" {
  set_time_limit(30m)
  var visit = Visit()
  field = copy visit.game.drive.site.field
  visit.pass(500ms)
  expect visit.percent(field.pitch.center, 1.8, is_orange) > 50
  expect is_red(visit.color_at(field.hazards[0].at + point(1.0, -2.55)))
  expect visit.percent(field.hazards[1].at, 1.4, color => color.b > color.r + 10) > 85

  visit.pass(4s)
  beside = visit.game.drive.rig.caravan().place(0.0, 8.0)
  expect visit.percent(beside, 4.0, is_straw) > 30
  expect visit.percent(beside, 4.0, is_grass) < 8

  // The pitch is out of sight by now, so a pointer lies in its direction from the window's middle.
  (pointer, middle) = (visit.tab.bounding_box(css(".flag-pointer")), point(400.0, 300.0))
  toward_pointer = point(pointer.x, pointer.y) + pointer.width / 2.0 - middle
  toward_pitch = visit.pixel_of(field.pitch.center) - middle
  expect toward_pointer.normalize_or_zero().dot(toward_pitch.normalize_or_zero()) > 0.999
}

test "a parting opens behind the caravan, and swings with the wheel" {
  set_time_limit(30m)
  var visit = Visit()
  visit.pass(3s)
  (behind, aside) = (
    visit.game.drive.rig.caravan().place(-12.0, 0.0),
    visit.game.drive.rig.caravan().place(-6.0, 2.6),
  )
  expect visit.percent(behind, 0.7, is_grass) > 90
  expect visit.percent(aside, 0.5, is_grass) < 10

  visit.hold(:left, 700ms)
  visit.pass(2s)
  expect visit.percent(behind, 0.7, is_grass) < 10
  expect visit.percent(aside, 0.5, is_grass) > 90
}

test "faces turn pink round the thing that the curve would hit, and only while it would" {
  set_time_limit(30m)
  var visit = Visit()
  visit.pass(3s)

  :hazard(index) = (visit.game.drive.wince() else panic("no wince")) else panic("it's the hedge")
  hazard = visit.game.drive.site.field.hazards[index]
  expect visit.percent(hazard.at, 1.5, is_pink) > 30

  // After 3 seconds there's a ring about 7 meters out, with calm inside it.
  expect visit.percent(hazard.at + point(0.0, 7.0), 0.7, is_pink) > 20
  expect visit.percent(hazard.at + point(0.0, 4.4), 0.4, is_pink) == 0

  visit.hold(:left, 600ms)
  visit.pass(300ms)
  expect visit.game.drive.wince() is none
  expect visit.percent(hazard.at, 1.5, is_pink) == 0
}

test "holding Forward moves the parting ahead and calms the wince behind, until it's let go" {
  set_time_limit(30m)
  var visit = Visit()
  visit.pass(3s)
  (rig, barbecue) = (visit.game.drive.rig, visit.middle_of_wince())
  (ahead, behind) = (rig.car().place(6.0, 0.0), rig.caravan().place(-7.0, 0.0))

  // The barbecue is only in view at first.
  visit.hold(:forward, 300ms)
  expect visit.percent(barbecue, 1.0, is_pink) == 0
  visit.hold(:forward, 700ms)
  expect visit.percent(ahead, 0.7, is_grass) > 90 and visit.percent(behind, 0.7, is_grass) < 10

  visit.pass(1500ms)
  expect visit.percent(ahead, 0.7, is_grass) < 10 and visit.percent(behind, 0.7, is_grass) > 90
  expect visit.percent(barbecue, 1.5, is_pink) > 30
}

test "faces turn pink round a barbecue ahead, and stay so until Forward is let go" {
  set_time_limit(30m)
  var visit = Visit()
  visit.skip_to(1)
  visit.hold(:right, 2s)
  visit.hold(:forward, 3s)
  barbecue = visit.middle_of_wince()
  expect visit.percent(barbecue, 1.5, is_pink) > 30
  expect tallies(visit.tab) == ["30,400", "1", "0"]

  // They've stood back from it by now.
  visit.hold(:forward, 3s)
  expect visit.percent(barbecue, 2.7, is_pink) > 15
  expect tallies(visit.tab) == ["30,400", "1", "1"]
  visit.pass(300ms)
  expect visit.percent(barbecue, 2.7, is_pink) == 0
}

test "the pointer on the Forward pedal brings a wince at once" {
  set_time_limit(30m)
  var visit = Visit()
  visit.skip_to(5)
  visit.hold(:left, 2s)
  visit.hold(:reverse, 4s)
  visit.hold(:right, 3s)
  visit.tab.point_at("Forward", 50.0, 30.0)
  visit.tab.pointer_down()
  visit.game.driver.hold(:forward)
  visit.pass(200ms)
  gnome = visit.middle_of_wince()
  expect visit.percent(gnome, 1.5, is_pink) > 30

  visit.pass(800ms)
  visit.tab.pointer_up()
  visit.game.driver.release(:forward)
  visit.pass(300ms)
  expect visit.percent(gnome, 1.5, is_pink) == 0
  expect tallies(visit.tab) == ["30,400", "1", "0"]
}

test "a phone shows the wince where the car would meet the hedge" {
  set_time_limit(30m)
  var visit = Visit(width: 390, height: 780)
  visit.skip_to(1)
  visit.hold(:forward, 18700ms)
  hedge = visit.middle_of_wince()
  expect visit.percent(hedge, 1.5, is_pink) > 15

  // That's in the middle of the window, away from the signs and the controls.
  expect (visit.pixel_of(hedge) - visit.window / 2.0).length() < 130.0
  expect tallies(visit.tab) == ["30,400", "1", "0"]
}

test "a phone shows a wince that's as far behind as the crowd looks" {
  set_time_limit(30m)
  var visit = Visit(width: 390, height: 780)
  visit.hold(:forward, 1400ms)
  visit.pass(1500ms)
  expect visit.game.drive.curve.rigs.size > 480
  expect visit.percent(visit.middle_of_wince(), 1.5, is_pink) > 30
}

test "in a small window, the hint doesn't hide a wince" {
  set_time_limit(30m)
  var visit = Visit()
  visit.ask_warden()
  visit.pass(8s)
  expect visit.count_over_wince(".hint") == 1
  expect visit.count_over_wince(".hint:not([data-see-through])") == 0
}

test "in any window, whatever is in front of a wince is see-through, and only during one" {
  set_time_limit(30m)
  (site, is_looking_around) = each((0, false), (1, false), (3, true))
  var visit = Visit(), rng = random.new(site), overlaps = 0, calm_moments = 0
  visit.skip_to(site)
  visit.ask_warden()
  if is_looking_around { visit.tab.press("m") }
  visit.game.is_looking_around = is_looking_around
  for _ in 0..50 {
    visit.resize(rng.between(320, 800), rng.between(300, 600))
    visit.pass(200ms, is_drawn: false)
    was_calm = visit.game.alarm is none
    visit.pass(100ms, is_drawn: false)

    // The page is a frame behind.
    if visit.game.alarm is some(alarm) and alarm.age > 0.1 {
      overlaps += visit.count_over_wince(overlays)
      expect visit.count_over_wince("{overlays}:not([data-see-through])") == 0
    } else if was_calm and visit.game.alarm is none {
      expect visit.tab.count(css("[data-see-through]")) == 0
      calm_moments += 1
    }
  }

  expect overlaps > 0 and calm_moments > 0
}

// The rig is drawn over the crowd, so this looks at the ground beside the car and the drawbar.
fn expect_room_round_rig(visit: Visit) {
  rig = visit.game.drive.rig
  expect visit.hats_beside(rig.car(), 0.25) == 0
  for side in [-0.7, 0.7] {
    expect visit.percent(rig.caravan().place(3.7, side), 0.2, is_straw) == 0
  }
}

// A new crowd starts out all over the field, under the rig too. In its first frame nobody has had
// time to walk, so all the room is made by the GPU's last step for each person.
fn expect_new_crowd_to_step_clear(visit: Visit) {
  caravan = visit.game.drive.rig.caravan()
  expect visit.hats_beside(caravan, 0.5) < 5
  visit.tab.lose_gpu(missing_for: 1s)
  wait(2s)
  expect_room_round_rig(visit)

  // That it is the first frame shows in how closely they're still standing. Even a solid row
  // is only half straw, since the rest is faces, hatbands and shadow.
  expect visit.hats_beside(caravan, 0.5) > 5
}

test "on the GPU, everyone steps clear of a jackknife, and out of its fold" {
  set_time_limit(30m)
  var visit = Visit()
  visit.hold(:left, 2s)
  visit.hold(:reverse, 2s)
  expect_room_round_rig(visit)

  visit.hold(:reverse, 3s)
  expect visit.game.drive.latest == :jackknife
  expect_new_crowd_to_step_clear(visit)
  rig = visit.game.drive.rig
  fold = rig.car().place(2.2, 0.0).mix(rig.caravan().center, 0.5)
  expect visit.percent(fold, 0.7, is_straw) == 0
}

test "on the GPU, everyone steps clear as the car is driven into the hedge" {
  set_time_limit(30m)
  var visit = Visit()
  visit.hold(:right, 300ms)
  visit.hold(:forward, 27s)
  expect_room_round_rig(visit)

  visit.hold(:forward, 1s)
  visit.pass(3s)
  expect visit.game.drive.bumps == [:hedge]
  expect_new_crowd_to_step_clear(visit)
}

test "the barbecue that's hit comes into view, in a clearing, and smokes" {
  set_time_limit(30m)

  // In a smaller window, the bubble has to move out of the hint's way.
  var visit = Visit(width: 1280, height: 720)
  visit.hold(:reverse, 8s)
  visit.pass(1s)
  [:hazard(index)] = visit.game.drive.bumps else panic("there should be one bump")
  barbecue = visit.game.drive.site.field.hazards[index]
  expect barbecue.thing == :barbecue
  expect visit.percent(barbecue.at, 0.4, color => is_grass(color) or is_pink(color)) == 0
  expect visit.percent(barbecue.at, 0.4, is_dark) > 10
  expect visit.percent(barbecue.at, 0.9, is_grass) > 30
  expect visit.percent(barbecue.at + point(4.0, 1.35), 0.5, color => color.r < 150) > 80
  expect tallies(visit.tab) == ["30,000", "0", "1"]

  // Its owner has something to say, in a bubble that's just above their head.
  lament = visit.game.chatter.remarks.first_where(remark => remark.topic == :bump(:barbecue))
    else panic("nobody minded")
  bubble = visit.tab.bounding_box(css(".bubble", text: lament.words))
  tip = point(bubble.x + bubble.width / 2.0, bubble.y + bubble.height + 12.0)
  expect (tip - visit.pixel_of(lament.at)).length() < 10.0
}

test "pulling forward brings people in nightcaps" {
  set_time_limit(30m)
  var visit = Visit()
  beside = visit.game.drive.rig.caravan().place(0.0, 7.0)
  visit.pass(3s)
  expect visit.percent(beside, 5.0, is_violet) == 0

  for _ in 0..5 {
    visit.hold(:forward, 200ms)
    visit.hold(:reverse, 200ms)
  }

  visit.pass(7s)
  expect visit.percent(beside, 5.0, is_violet) > 10
  expect tallies(visit.tab) == ["32,000", "5", "0"]
}

test "the sign names the site, and the toolbar and its keys move on and open the help" {
  tab = open_tab("/")
  expect tab.texts(css(".sign h1, .sign h2")) == ["Left Hand Down a Bit", "1. Buttercup Meadow"]
  expect tab.texts(css(".sign dt")) == ["Watching", "Pulls forward", "Bumps"]
  tab.click("Skip to the next site")
  tab.press("n")
  tab.click("Start again")
  expect site(tab) == "3. Drizzlecombe Farm"

  tab.press("?")
  expect tab.has_text(css("dialog"), "inside the bunting")
  expect tab.has_text(css("dialog"), "hold Forward on its own, they look 6 meters ahead")
  expect tab.has_text(css("dialog"), "The visitors' book keeps your best drive")
  tab.click("Right you are")
  expect dialog_count(tab) == 0
}

test "the warden doesn't drive off while a new player reads the help" {
  set_time_limit(30m)
  tab = Visit().tab
  tab.click("How to play")
  wait(15s)
  tab.click("Right you are")
  expect hint(tab).contains("Reverse to the flag")
}

test "the warden drives on and parks while the help is open" {
  set_time_limit(30m)
  tab = Visit(width: 400, height: 400).tab
  for key in ["p", "?"] { tab.press(key) }
  wait(40s)
  tab.click("Right you are")
  expect verdict(tab) == ["That's how it's done", "33.0 m"]
}

test "whichever control is touched, the warden doesn't start unless he's asked to" {
  set_time_limit(30m)
  tab = Visit(width: 400, height: 400).tab

  // A control that's added has to be tried here too. The ninth is the one that asks him.
  expect tab.count(css("button, [role=slider]")) == 9
  tab.click(
    each(
      "Look around",
      "Start again",
      "Skip to the next site",
      "The visitors' book",
      "How to play",
      "Forward",
      "Steering wheel",
      "Reverse",
    )
  )
  wait(15s)
  expect not hint(tab).contains("warden")
}

test "if nothing is touched, the warden starts by himself, and a tap on the wheel stops him" {
  set_time_limit(30m)
  tab = Visit(width: 400, height: 400).tab
  wait(15s)
  expect hint(tab).contains("warden")
  tab.click("Steering wheel")
  expect hint(tab).contains("Reverse to the flag")
}

test "once the caravan is parked, everyone sits down and the tracks and the hazards show" {
  set_time_limit(30m)
  var visit = Visit()
  visit.ask_warden()
  visit.pass(30s)
  expect visit.tab.is_visible("That's how it's done") and visit.tab.is_visible("33.0 m")

  trail = copy visit.game.trail
  for index in 0..12 {
    expect is_mud(visit.color_at(trail.ruts[index * 13].to.to_f64()))
  }

  expect is_white(visit.color_at(trail.chalk[3].from.mix(trail.chalk[3].to, 0.5).to_f64()))
  expect visit.percent(trail.marks[0].car().place(0.0, -9.0), 3.0, is_grass) > 20

  expect visit.percent(visit.game.drive.site.field.pitch.place(0.0, 2.2), 0.8, is_red) > 5
  expect visit.percent(visit.nearest(:peg), 0.2, is_brass) > 30
  expect visit.percent(visit.nearest(:tap), 0.35, color => color.b > 170) > 40
  expect visit.percent(visit.nearest(:gnome), 0.45, is_red) > 0

  visit.tab.click("Next site")
  visit.game = Game(1)
  visit.pass(500ms)
  expect not visit.tab.is_visible("That's how it's done")
  expect visit.percent(visit.game.drive.site.field.pitch.center, 1.5, is_orange) > 50
}

test "dragging the wheel only steers, and a press on the crowd or a pedal drives too" {
  set_time_limit(30m)
  var visit = Visit()
  expect hint(visit.tab).contains("If anyone winces")
  visit.drag("Steering wheel", -100.0, 4s)
  expect wheel(visit.tab) == "-140"
  expect flag_pointer(visit.tab) == "Flag 32 m"

  visit.drag(css("canvas"), 500.0, 5s)
  expect wheel(visit.tab) == "540"
  expect visit.tab.is_visible("Jackknifed. Pull forward to straighten up.")

  visit.drag("Forward", 0.0, 1s)
  expect tallies(visit.tab) == ["30,400", "1", "0"]
  expect lit_pedals(visit.tab).is_empty()
}

test "the letter keys drive as the arrows do, and leaving the window lets go of them" {
  set_time_limit(30m)
  tab = Visit().tab
  for (key, degrees) in [("a", "-540"), ("d", "540")] {
    tab.key_down(key)
    wait(3s)
    tab.key_up(key)
    expect wheel(tab) == degrees
  }

  tab.key_down("w")
  expect lit_pedals(tab) == ["↑ Forward"]
  tab.key_up("w")
  tab.key_down("s")
  expect lit_pedals(tab) == ["↓ Reverse"]
  tab.hide()
  tab.show()
  expect lit_pedals(tab).is_empty()
}

test "an arrow key doesn't drive while Ctrl, Alt or Meta is held" {
  set_time_limit(30m)
  var visit = Visit(width: 400, height: 640)
  visit.pass(3s, is_drawn: false)
  tab = visit.tab
  for modifier in ["ctrl", "alt", "meta"] {
    tab.key_down(modifier)
    tab.key_down("up")
    wait(1s)
    expect lit_pedals(tab).is_empty() and meters_to_flag(tab) == 32
    expect tallies(tab) == ["30,000", "0", "0"]
    tab.key_up("up")
    tab.key_up(modifier)
  }

  visit.hold(:forward, 1s, is_drawn: false)
  expect meters_to_flag(tab) > 32 and tallies(tab) == ["30,400", "1", "0"]
}

test "a thumb on Reverse keeps it held after the other has steered on the crowd" {
  tab = open_tab("/")
  tab.finger_down("Reverse", 50.0, 30.0, finger: 1)
  tab.finger_down(css("canvas"), 400.0, 300.0, finger: 2)
  tab.finger_move(css("canvas"), 450.0, 300.0, finger: 2)
  tab.finger_up(finger: 2)
  expect lit_pedals(tab) == ["↓ Reverse"]
  tab.finger_up(finger: 1)
  expect lit_pedals(tab).is_empty()
}

// How much farther off the flag is after two seconds, by its pointer.
fn meters_pulled_away(tab: BrowserTab) -> Int {
  before = meters_to_flag(tab)
  wait(2s)
  meters_to_flag(tab) - before
}

fn meters_to_flag(tab: BrowserTab) -> Int {
  flag_pointer(tab).words().list()[1].to_int() else panic("it has no number")
}

test "with a thumb on Forward, the other only steers on the crowd, until it's lifted" {
  set_time_limit(30m)
  var visit = Visit()
  visit.pass(3s, is_drawn: false)
  tab = visit.tab
  tab.finger_down("Forward", 50.0, 30.0, finger: 1)
  tab.finger_down(css("canvas"), 400.0, 300.0, finger: 2)
  tab.finger_move(css("canvas"), 450.0, 300.0, finger: 2)
  expect lit_pedals(tab) == ["↑ Forward"]
  expect meters_pulled_away(tab) >= 2
  expect wheel(tab) == "70"

  tab.finger_up(finger: 1)
  tab.finger_move(css("canvas"), 500.0, 300.0, finger: 2)
  expect lit_pedals(tab).is_empty() and meters_pulled_away(tab) == 0
  expect wheel(tab) == "140"

  tab.finger_up(finger: 2)
  tab.finger_down(css("canvas"), 400.0, 300.0, finger: 2)
  expect lit_pedals(tab) == ["↓ Reverse"]
  expect tallies(tab) == ["30,400", "1", "0"]
}

test "Forward takes over from a finger on the crowd, but not from the key for Reverse" {
  set_time_limit(30m)
  var visit = Visit()
  visit.pass(3s, is_drawn: false)
  visit.tab.finger_down(css("canvas"), 400.0, 300.0)
  expect meters_pulled_away(visit.tab) <= -2
  visit.tab.key_down("up")
  expect lit_pedals(visit.tab) == ["↑ Forward"]
  expect meters_pulled_away(visit.tab) >= 2

  visit.tab.key_down("down")
  expect lit_pedals(visit.tab) == ["↑ Forward", "↓ Reverse"]
  expect meters_pulled_away(visit.tab) == 0

  // The rig is back at the start, where the twin is, and they're wincing at what's behind it.
  visit.pass(2s)
  expect visit.percent(visit.middle_of_wince(), 1.5, is_pink) > 30
}

// The ways to hold a pedal. `target` is a key, or else what a finger is put on.
table Press     | target: Str | is_key: Bool | pedal: Str {
  up            | "up"        | true         | "↑ Forward"
  w             | "w"         | true         | "↑ Forward"
  on_forward    | "Forward"   | false        | "↑ Forward"
  down          | "down"      | true         | "↓ Reverse"
  s             | "s"         | true         | "↓ Reverse"
  on_reverse    | "Reverse"   | false        | "↓ Reverse"
  on_crowd      | "canvas"    | false        | "↓ Reverse"
  also_on_crowd | "canvas"    | false        | "↓ Reverse"
}

// `history` has what was down after each step. A press on the crowd doesn't count if Forward has
// been down at any time since it began.
fn is_on_pedal(press: Press, history: [Set<Press>]) -> Bool {
  if press.target != "canvas" { return true }
  began = history.find_last_where(pressed => not pressed.has(press)) else panic("it starts empty")
  not history[began + 1..].any(pressed => pressed.any(other => other.pedal == "↑ Forward"))
}

test "in any order of keys and fingers, a pedal is down just while one of them is on it" {
  set_time_limit(10m)
  tab = open_tab("/")
  var rng = random.new(each(0..3)), pressed = Set<Press>()
  var history: List<Set<Press>> = [pressed]
  for _ in 0..80 {
    // Letting go is the likelier step, or else Forward would nearly always be down.
    choices = Press.all[..]
      + Press.all.filter(press => pressed.has(press)).flat_map(press => [press, press])
    press = choices[rng.below(choices.size)]
    finger = Int(press) + 1
    if pressed.has(press) {
      pressed.swap_remove(press)
      if press.is_key { tab.key_up(press.target) } else { tab.finger_up(finger: finger) }
    } else {
      pressed.add(press)
      if press.is_key {
        tab.key_down(press.target)
      } else if press.target == "canvas" {
        tab.finger_down(css(press.target), 400.0, 300.0, finger: finger)
      } else {
        tab.finger_down(press.target, 50.0, 30.0, finger: finger)
      }
    }

    history.push(pressed)
    for pedal in ["↑ Forward", "↓ Reverse"] {
      is_down = pressed.any(other => other.pedal == pedal and is_on_pedal(other, history))
      expect lit_pedals(tab).has(pedal) == is_down
    }
  }
}

test "it rains at the third site, and at the sixth the lamps shine in the dark" {
  set_time_limit(30m)
  var visit = Visit()
  visit.skip_to(2)
  visit.pass(4s)
  parting = visit.game.drive.rig.caravan()
  expect [5.0, 7.0, 9.0, 11.0].sum(
    back => visit.percent(parting.place(-back, 0.0), 1.0, color => color.b > 120)
  ) > 0

  visit.skip_to(5)
  visit.pass(4s)
  car = visit.game.drive.rig.car()
  expect visit.percent(car.place(5.0, 0.0), 1.2, is_straw) > 25
  expect visit.percent(car.place(0.0, -9.0), 1.2, is_straw) < 5
}

test "gulls and beach balls pass over the hats" {
  set_time_limit(30m)
  var visit = Visit()
  visit.pass(3s)
  (middle, caravan) = (visit.game.camera.center.to_f32(), Pose.of(visit.game.drive.rig.caravan()))
  nearest = [
    List.filled_by(16, index => sky.gull(index, 3)),
    List.filled_by(26, index => sky.ball(index, 3, caravan)),
  ].filter_map(
    fliers => fliers.map(flier => flier.pose).min_by(pose => (pose.center - middle).length())
  )
  [gull, ball] = nearest else panic("there's one of each")
  expect is_white(visit.color_at(gull.center.to_f64()))
  wing = visit.color_at(
    (gull.center + gull.forward * 0.15 + gull.forward.perpendicular() * 0.5).to_f64()
  )
  expect wing.b > wing.g > wing.r > 100
  expect visit.percent(ball.center.to_f64(), 0.45, is_blue) > 10
}

test "a pointer that's lifted after its control has gone doesn't go on steering" {
  set_time_limit(30m)
  var visit = Visit()
  visit.tab.press("p")
  wait(19s)
  visit.drag("Reverse", 0.0, 6s)
  expect visit.tab.is_visible("A joint effort")

  visit.tab.click("Have another go")
  for x in [300.0, 500.0] { visit.tab.point_at(css("canvas"), x, 300.0) }
  wait(200ms)
  expect wheel(visit.tab) == "0"
}

test "the game carries on after the GPU is lost, and looking around shows the whole field again" {
  set_time_limit(30m)
  var visit = Visit()
  visit.hold(:forward, 3s)
  visit.tab.lose_gpu(missing_for: 1s)
  visit.tab.click("Look around")
  visit.game.is_looking_around = true
  visit.pass(7s)
  expect visit.tab.attribute("Look around", "aria-pressed") == "true"
  expect tallies(visit.tab) == ["30,400", "1", "0"]
  expect visit.percent(visit.game.drive.site.field.pitch.center, 1.5, is_orange) > 50
  expect is_white(visit.color_at(visit.game.drive.rig.caravan().place(-0.3, -0.45)))
}

test "the signs and controls fit a phone, without overlapping" {
  tab = open_tab("/")
  tab.resize(360, 640)
  parts = tab.bounding_boxes(css(".sign, .toolbar, .hint, .pedal, .wheel"))
  expect parts.size == 6
  for index, part in parts {
    expect part.x >= 0.0 and part.x + part.width <= 360.0 and part.y + part.height <= 640.0
    expect not parts[..index].any(other => other.overlaps(part))
  }
}

test "in any window, the help opens at its beginning, and the keyboard can close it" {
  tab = open_tab("/")
  (width, height) = each((740, 340), (360, 640), (800, 600), (1280, 800))
  tab.resize(width, height)
  tab.press("?")
  heading = tab.bounding_box(css("dialog h2"))
  expect tab.bounding_box(css("dialog")).y <= heading.y

  tab.press("tab")
  tab.press("enter")
  expect dialog_count(tab) == 0
}

test "only the first visit to Buttercup Meadow promises one gentle bend" {
  tab = open_tab("/")
  tab.resize(1100, 700)
  expect tab.texts(css(".sign p")) == ["One gentle bend. Nobody is watching."]
  for number in [7, 13] {
    for _ in 0..6 { tab.press("n") }
    expect site(tab) == "{number}. Buttercup Meadow"
    expect not tab.has_text(css(".sign p"), "gentle")
  }
}
