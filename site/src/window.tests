// Tests of what can be seen in windows of different shapes, and of what's in front of it.
import random { Rng }
import test_tabs { BoundingBox, BrowserTab, css, in_row, wait }
import ./game/drives { battering, bump, saved_drive, shunt }
import ./game/saved
import ./readings { boxes_in, dialog_count, hint, overlays, panels, site, tallies }
import ./rules/entry { Entry }
import ./rules/geometry { Point, point }
import ./rules/move { Move }
import ./rules/planner
import ./rules/score { Score, distance_of }
import ./visit { Device, Visit, is_mud, is_white, open_on }

with test_tabs

fn is_in_window(box: BoundingBox, window: Point) -> Bool {
  0.0 <= box.x <= window.x - box.width and 0.0 <= box.y <= window.y - box.height
}

fn is_inside(box: BoundingBox, outer: BoundingBox) -> Bool {
  is_in_window(
    BoundingBox { ..box, x: box.x - outer.x, y: box.y - outer.y },
    point(outer.width, outer.height),
  )
}

// The site's number and name, and the three counts with their labels.
fn expect_sign_to_be_whole(tab: BrowserTab) {
  selector = ".sign :is(h2, dt, dd)"
  (sign, words) = (tab.bounding_box(css(".sign")), boxes_in(tab, selector))
  expect words.size == 7 and not tab.overflows_horizontally(css(selector))
  for index, box in words {
    expect is_inside(box, sign) and not words[..index].any(other => other.overlaps(box))
  }
}

fn expect_tools_to_suit_fingers(tab: BrowserTab) {
  expect boxes_in(tab, ".toolbar button").count(box => min(box.width, box.height) >= 44.0) == 6
}

fn expect_panels_to_fit(tab: BrowserTab, width: Int, height: Int, has_hint: Bool = true) {
  parts = boxes_in(tab, panels)
  expect parts.size == if has_hint { 6 } else { 5 }
  for index, part in parts {
    expect is_in_window(part, point(F64(width), F64(height)))
    expect not parts[..index].any(other => other.overlaps(part))
  }

  expect not tab.overflows_horizontally(css(".sign, .hint, .pedal"))
  expect boxes_in(tab, ".pedal, .wheel").all(box => min(box.width, box.height) >= 44.0)
  if width > height and height <= 480 {
    (across, down) = (F64(width) / 4.0, F64(height) / 4.0)
    middle = BoundingBox { x: across, y: down, width: across * 2.0, height: down * 2.0 }
    expect parts.filter(part => part.overlaps(middle)) == []
  }
}

// Whether a box is all in the window, and touches none of the elements that match.
fn is_in_sight(visit: Visit, box: BoundingBox, covers: Str) -> Bool {
  is_in_window(box, visit.window) and not visit.boxes(covers).any(cover => cover.overlaps(box))
}

fn box_round(visit: Visit, place: Point) -> BoundingBox {
  pixel = visit.pixel_of(place)
  BoundingBox { x: pixel.x - 1.0, y: pixel.y - 1.0, width: 2.0, height: 2.0 }
}

// The pointer's arrow is turned, so its box is the larger.
fn shows_pointer(visit: Visit) -> Bool {
  visit.boxes(".flag-pointer i").any(arrow => is_in_sight(visit, arrow, "{panels}, .bubble"))
}

fn shows_pitch(visit: Visit) -> Bool {
  is_in_sight(
    visit,
    box_round(visit, visit.game.drive.site.field.pitch.center),
    "{panels}, .bubble",
  )
}

test "when the controls are over the pitch, there's a pointer to it" {
  set_time_limit(30m)
  var visit = Visit(width: 1100, height: 700)
  visit.hold(:reverse, 8s)
  visit.pass(1s, is_drawn: false)
  expect visit.game.drive.bumps.size == 1
  expect shows_pitch(visit) or shows_pointer(visit)
}

test "a sideways phone keeps its middle clear, and the hint can be read during a wince" {
  set_time_limit(30m)
  var visit = Visit(width: 740, height: 340)
  visit.skip_to(1)
  visit.ask_warden()
  visit.pass(4s, is_drawn: false)
  expect_panels_to_fit(visit.tab, 740, 340)
  expect shows_pointer(visit)
  expect visit.game.alarm is not none and visit.tab.count(css(".hint:not([data-see-through])")) == 1
}

// Whether the rig and all its tracks are in the window, with none of these elements over them.
fn shows_tracks(visit: Visit, covers: Str) -> Bool {
  places = visit.game.drive.rig.corners()
    + visit.game.trail.ruts.flat_map(rut => [rut.from.to_f64(), rut.to.to_f64()])
  in_front = visit.boxes(covers)
  places
    .map(place => box_round(visit, place))
    .all(box => is_in_window(box, visit.window) and not in_front.any(cover => cover.overlaps(box)))
}

// Returns how many there are. Each is taken with its tail.
fn expect_whole_bubbles(visit: Visit) -> Int {
  bubbles = visit.boxes(".bubble").map(box => BoundingBox { ..box, height: box.height + 9.0 })
  for index, bubble in bubbles {
    expect is_in_sight(visit, bubble, "{panels}, .flag-pointer i")
    expect not bubbles[..index].any(other => other.overlaps(bubble))
  }

  expect visit.tab.count(css(".bubble[data-see-through]")) == 0
  bubbles.size
}

test "the first remarks at a site can all be read whole" {
  set_time_limit(30m)
  (site, width, height, words) = each(
    (0, 740, 340, "Right hand down a bit!"),
    (3, 1100, 700, "That's never the right nose weight."),
  )
  var visit = Visit(width, height), was_said = false
  visit.skip_to(site)
  visit.pass(2500ms, is_drawn: false)
  for _ in 0..25 {
    visit.pass(100ms, is_drawn: false)
    if expect_whole_bubbles(visit) > 0 and visit.tab.texts(css(".bubble")).has(words) {
      was_said = true
    }
  }

  expect was_said
}

test "five seconds after parking, a phone shows the rig and its tracks with nothing over them" {
  set_time_limit(30m)
  (site, width, height, time) = each((1, 740, 340, 39s), (0, 390, 780, 27s))
  var visit = Visit(width, height)
  visit.skip_to(site)
  visit.ask_warden()
  visit.pass(time)
  expect visit.game.drive.is_parked() and visit.tab.is_visible("That's how it's done")
  expect shows_tracks(visit, panels)

  // They're drawn where the twin has them.
  expect visit.percent(visit.game.trail.ruts[0].from.to_f64(), 0.3, is_mud) > 0
  expect visit.percent(visit.game.drive.rig.caravan().center, 1.0, is_white) > 40

  var bubbles = 0
  for _ in 0..20 {
    visit.pass(500ms, is_drawn: false)
    bubbles += expect_whole_bubbles(visit)
    expect shows_tracks(visit, "{panels}, .bubble")
  }

  // One speaks every 1.7 seconds, for 3.4.
  expect bubbles > 30
}

// The smallest windows that the rules cover, and those on each side of a change of layout.
const edge_windows: List<(Int, Int)> = [
  (360, 640), (540, 640), (541, 640), (640, 640), (641, 640), (641, 641), (640, 320), (640, 480),
  (640, 481), (641, 481), (1400, 320),
]

fn any_window(edit rng: Rng) -> (Int, Int) {
  match rng.below(4) {
    0 => edge_windows[rng.below(edge_windows.size)]
    1 => (rng.between(360, 640), rng.between(640, 900))
    2 => (rng.between(640, 950), rng.between(320, 480))
    else => (rng.between(640, 1300), rng.between(480, 800))
  }
}

test "in any window, at any campsite, the signs and controls fit without overlapping" {
  set_time_limit(10m)
  tab = open_on(each(Device.all))
  var rng = random.new(0)
  for site in 0..6 {
    // The first site has the longest hint, and the warden's shows at the others.
    if site > 0 {
      for key in ["n", "p"] { tab.press(key) }
    }

    for (width, height) in edge_windows + List.filled_by(6, _ => any_window(edit rng)) {
      tab.resize(width, height)
      expect_panels_to_fit(tab, width, height)
    }
  }
}

test "on a sideways touch screen, the toolbar keeps off the sign" {
  (site, width, height) = each((0, 640, 360), (0, 640, 320), (14, 667, 375), (104, 667, 375))
  tab = open_on(:touch_screen)
  tab.resize(width, height)
  tab.store(:local, "site", "{site}")
  tab.reload()
  wait(1s)  // The counts swell as they appear.
  name = if site == 0 { "Buttercup Meadow" } else { "Drizzlecombe Farm" }
  expect tab.texts(css(".sign h2, .sign dd")) == ["{site + 1}. {name}", "30,000", "0", "0"]
  expect_panels_to_fit(tab, width, height, has_hint: site == 0)
  expect_sign_to_be_whole(tab)
  expect_tools_to_suit_fingers(tab)
}

test "in any window, every campsite's sign is whole with the longest number and counts" {
  set_time_limit(10m)
  device = each(Device.all)
  tab = open_on(device)
  var rng = random.new(Int(device))
  for number in 993..999 {
    tab.store(:local, "attempt", saved.text_of_attempt(battering(number, 999)))
    tab.reload()
    wait(1s)
    expect tallies(tab) == ["50,949", "999", "999"]
    for (width, height) in edge_windows + List.filled_by(6, _ => any_window(edit rng)) {
      tab.resize(width, height)
      expect_panels_to_fit(tab, width, height)
      expect_sign_to_be_whole(tab)
      if device == :touch_screen { expect_tools_to_suit_fingers(tab) }
    }
  }
}

// The warden drives while the window keeps changing shape, and `look` is called after each change.
fn watch_in_any_window(edit visit: Visit, times: Int, look: fn(Visit)) {
  var rng = random.new(visit.game.number + times)
  for _ in 0..times {
    (width, height) = any_window(edit rng)
    visit.resize(width, height)
    visit.pass(200ms, is_drawn: false)
    look(visit)
  }
}

test "in any window, the pitch or its pointer can be seen, and then the tracks, and every word" {
  set_time_limit(30m)
  var visit = Visit(device: each(Device.all)), pitches = 0, pointers = 0, bubbles = 0, remarks = 0
  visit.ask_warden()
  watch_in_any_window(edit visit, 100, now => {
    bubbles += expect_whole_bubbles(now)
    remarks += now.game.chatter.remarks.size
    if shows_pointer(now) {
      pointers += 1
    } else {
      expect shows_pitch(now) and now.tab.count(css(".flag-pointer")) == 0
      pitches += 1
    }
  })

  expect pitches > 10 and pointers > 10

  // Hiding them won't do. The twin can be a few ticks out, so the counts needn't quite agree.
  expect remarks > 80 and bubbles >= remarks - 5

  visit.pass(3s, is_drawn: false)
  for (width, height) in [(641, 481), (640, 320), (360, 640), (1100, 700)] {
    visit.resize(width, height)
    visit.pass(4s, is_drawn: false)
    expect visit.game.drive.is_parked() and shows_tracks(visit, overlays)
    expect expect_whole_bubbles(visit) > 0
  }
}

test "in the smallest windows, a player's drive is clear of the six tools and the longer verdict" {
  set_time_limit(30m)
  (width, height) = each((640, 320), (360, 640))
  var visit = Visit(width, height, device: each(Device.all))
  expect visit.boxes(".toolbar button").count(box => is_in_window(box, visit.window)) == 6
  visit.follow(shunt[..2])
  expect_panels_to_fit(visit.tab, width, height)
  visit.follow(shunt[2..])
  visit.pass(200ms, is_drawn: false)
  while visit.game.seconds_parked < 5.0 { visit.pass(100ms, is_drawn: false) }
  expect visit.tab.is_visible("A new best") and shows_tracks(visit, overlays)
  expect is_in_sight(visit, visit.tab.bounding_box(css(".verdict")), ".sign, .toolbar")
  expect not visit.tab.overflows_horizontally(css(".verdict"))
}

test "in any window, a replay's hint fits with the signs and controls" {
  set_time_limit(10m)
  tab = open_on(each(Device.all))
  tab.store(:local, "entry/0", saved_drive(shunt))
  tab.press("b")
  tab.click(in_row("1. Buttercup Meadow", "Watch"))
  expect hint(tab).contains("replay")
  for (width, height) in edge_windows {
    tab.resize(width, height)
    expect_panels_to_fit(tab, width, height)
  }
}

fn saved_perfect_reverse(number: Size) -> Text {
  site = planner.plan(number)
  moves = site.perfect_reverse.map(wheel => Move { wheel, pedals: :reverse, is_step_due: true })
  score = Score { pulls: 0, bumps: 0, distance: distance_of(moves.size) }
  saved.text_of_entry(Entry.checked(number, site, moves, score) else panic("it parks"))
}

// There are more rows than the table would put on a page.
test "in any window, the keyboard reaches each button of a long book, with its row in sight" {
  set_time_limit(10m)
  tab = open_on(each(Device.all))
  tab.store(:local, "entry/0", saved_drive(bump))
  for number in 2..27 {
    tab.store(:local, "entry/{number}", saved_perfect_reverse(number))
  }

  tab.set_storage_full(true)
  for (width, height) in [(640, 320), (360, 640), (541, 640), (1100, 700)] {
    window = point(F64(width), F64(height))
    tab.resize(width, height)
    tab.press("b")
    expect is_in_window(tab.bounding_box(css(".book")), window)
    expect is_in_window(tab.bounding_box(css(".book .unsaved")), window)
    expect not tab.overflows_horizontally(css(".book, .book :is(div, table, td, p)"))

    // Close and the table itself come first.
    for _ in 0..2 { tab.press("tab") }
    for _ in 0..26 * 2 + 1 {
      tab.press("tab")
      expect tab.count(css(".choices button:focus")) == 1
      expect is_in_window(tab.bounding_box(css(".book tr:focus-within")), window)
    }

    expect tab.has_text(css(".book tr:focus-within"), "27. Drizzlecombe Farm")
    tab.press("escape")
  }

  tab.press("b")
  for _ in 0..5 { tab.press("tab") }
  tab.press("enter")
  expect dialog_count(tab) == 0 and site(tab) == "2. Sandy Bottom"
}
