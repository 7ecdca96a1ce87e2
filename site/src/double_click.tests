// Tests that a double click or tap on one of the book's buttons counts as one.
import test_tabs { BoundingBox, BrowserTab, css, in_row, wait }
import ./game/drives { saved_drive, tidy }
import ./readings { boxes_in, dialog_count, hint, lit_pedals, meadow, sandy_bottom, site, verdict }
import ./rules/geometry { Point, point }
import ./visit { Device, Visit, open_on }

with test_tabs

fn press_down(tab: BrowserTab, device: Device, at: Point) {
  match device {
    :mouse => {
      tab.point_at(css("html"), at.x, at.y)
      tab.pointer_down()
    }
    :touch_screen => tab.finger_down(css("html"), at.x, at.y)
  }
}

fn lift(tab: BrowserTab, device: Device) {
  if device == :mouse { tab.pointer_up() } else { tab.finger_up() }
}

fn click_at(tab: BrowserTab, device: Device, at: Point) {
  press_down(tab, device, at)
  lift(tab, device)
}

const watch_meadow = in_row(meadow, "Watch")

// Opens the book and clicks a button, and returns where that was.
fn click_in_book(tab: BrowserTab, device: Device, button: Str) -> Point {
  tab.press("b")
  tab.hover(button)  // That scrolls to it.
  box = tab.bounding_box(button)
  if device == :mouse { tab.click(button) } else { tab.tap(button) }
  point(box.x + box.width / 2.0, box.y + box.height / 2.0)
}

fn is_replaying(tab: BrowserTab) -> Bool { hint(tab).contains("replay") }

test "a double click on Watch shows the replay, and one on Close lets it carry on" {
  set_time_limit(30m)
  device = each(Device.all)
  tab = Visit(width: 800, height: 600, device).tab
  tab.store(:local, "entry/0", saved_drive(tidy))
  for button in [watch_meadow, "Close"] {
    at = click_in_book(tab, device, button)
    wait(150ms)
    click_at(tab, device, at)
    expect is_replaying(tab)
    wait(12s)
  }

  expect verdict(tab) == ["One perfect reverse", "33.2 m"]
}

test "the half second counts from the click on Watch, however many clicks follow it" {
  tab = open_on(:mouse)
  tab.store(:local, "entry/0", saved_drive(tidy))
  at = click_in_book(tab, :mouse, watch_meadow)
  for _ in 0..2 {
    wait(200ms)
    click_at(tab, :mouse, at)
    expect is_replaying(tab)
  }

  wait(200ms)
  click_at(tab, :mouse, at)
  expect site(tab) == meadow and hint(tab).contains("Reverse to the flag")
}

test "after Watch, a later press at the same spot starts afresh, and so does a key at once" {
  device = each(Device.all)
  tab = open_on(device)
  tab.store(:local, "entry/0", saved_drive(tidy))
  at = click_in_book(tab, device, watch_meadow)
  wait(1s)
  expect is_replaying(tab)
  click_at(tab, device, at)
  expect not is_replaying(tab)

  _ = click_in_book(tab, device, watch_meadow)
  expect is_replaying(tab)
  tab.press("down")
  expect not is_replaying(tab)
}

// This leaves out tooltips, which come and go as the mouse moves.
fn what_shows(tab: BrowserTab) -> List<Text> {
  tab.texts(css(".sign, .dashboard, dialog, [aria-pressed=true]"))
}

// Whether a press changes anything, from when it goes down until it's lifted after `held`. Any
// driving or choice of a site replaces what's kept.
fn press_works(tab: BrowserTab, device: Device, at: Point, held: Duration) -> Bool {
  tab.store(:local, "attempt", "kept", is_heard: false)
  before = what_shows(tab)
  press_down(tab, device, at)
  lights_pedal = not lit_pedals(tab).is_empty()
  wait(held)
  lift(tab, device)
  lights_pedal or what_shows(tab) != before or tab.stored(:local, "attempt") != "kept"
}

fn is_at(tab: BrowserTab, selector: Str, at: Point) -> Bool {
  boxes_in(tab, selector)
    .any(box => box.overlaps(BoundingBox { x: at.x, y: at.y, width: 1.0, height: 1.0 }))
}

fn button_in_row(row: Int, button: Str) -> Text {
  css(".book tbody tr:nth-child({row}) button", text: button)
}

test "whatever is under a second press, it does nothing just if it begins soon enough and near enough" {
  set_time_limit(10m)
  device = each(Device.all)
  tab = open_on(device)
  tab.resize(640, 320)
  tab.store(:local, "entry/0", saved_drive(tidy))
  (button, under) = each(
    (watch_meadow, "canvas"),
    (button_in_row(if device == :mouse { 5 } else { 3 }, "Drive"), ".pedal"),
    ("Close", ".toolbar button"),
  )

  // Stet itself drops a quick second tap on a button that has taken another's place, from further.
  too_far = if device == :touch_screen and button == "Close" { 60.0 } else { 22.0 }

  // It may end after the half second, and still be the second of a double click.
  for (gap, offset, held, is_second) in [
    (0ms, point(0.0, 0.0), 0ms, true),
    (480ms, point(-18.0, 4.0), 0ms, true),
    (400ms, point(-3.0, 0.0), 300ms, true),
    (520ms, point(0.0, 0.0), 0ms, false),
    (100ms, point(-too_far, 0.0), 0ms, false),
  ] {
    at = click_in_book(tab, device, button) + offset
    expect is_at(tab, under, at)
    wait(gap)
    expect press_works(tab, device, at, held) == not is_second
    if dialog_count(tab) > 0 { tab.press("escape") }
    wait(1s)
  }
}

test "a key in the book makes no press wait, and a click there makes no key wait" {
  tab = open_on(:mouse)
  tab.press("b")
  tab.press_in("Close", "enter")
  expect press_works(tab, :mouse, point(2.0, 2.0), 0ms)

  wait(1s)
  at = click_in_book(tab, :mouse, "Close")
  expect not press_works(tab, :mouse, at, 0ms)
  tab.press_in("Skip to the next site", "enter")
  expect site(tab) == sandy_bottom
}

test "a second press is ignored in a dialog too, and a later one works there" {
  tab = open_on(:mouse)
  at = click_in_book(tab, :mouse, "Close")
  tab.press("b")
  tab.click("Close")
  expect dialog_count(tab) == 1

  tab.press("escape")
  expect not press_works(tab, :mouse, at, 0ms)
  (key, button) = each(("b", "Close"), ("?", "Right you are"))
  tab.press(key)
  wait(1s)
  tab.click(button)
  expect dialog_count(tab) == 0
}
