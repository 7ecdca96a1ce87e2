// Tests that a double click or tap on one of the book's buttons counts as one.
import test_tabs { BrowserTab, css, in_row, wait }
import ./game/drives { saved_drive, tidy }
import ./rules/geometry { Point, point }
import ./visit { Device, Visit, meadow, open_on, verdict }

with test_tabs

fn press_down(tab: BrowserTab, device: Device, at: Point) {
  match device {
    :mouse => {
      tab.point_at(css("html"), at.x, at.y)
      tab.pointer_down()
    }
    :touch_screen => tab.finger_down(css("html"), at.x, at.y)
  }
}

fn lift(tab: BrowserTab, device: Device) {
  if device == :mouse { tab.pointer_up() } else { tab.finger_up() }
}

fn click_at(tab: BrowserTab, device: Device, at: Point) {
  press_down(tab, device, at)
  lift(tab, device)
}

const watch_meadow = in_row(meadow, "Watch")

// Opens the book and clicks a button, and returns where that was.
fn click_in_book(tab: BrowserTab, device: Device, button: Str) -> Point {
  tab.press("b")
  box = tab.bounding_box(button)
  if device == :mouse { tab.click(button) } else { tab.tap(button) }
  point(box.x + box.width / 2.0, box.y + box.height / 2.0)
}

fn is_replaying(tab: BrowserTab) -> Bool { tab.has_text(css(".dashboard"), "replay") }

test "a double click on Watch shows the replay, and one on Close lets it carry on" {
  set_time_limit(30m)
  device = each(Device.all)
  tab = Visit(width: 800, height: 600, device).tab
  tab.set_gpu_drawing(false)
  tab.store(:local, "entry/0", saved_drive(tidy))
  for button in [watch_meadow, "Close"] {
    at = click_in_book(tab, device, button)
    wait(150ms)
    click_at(tab, device, at)
    expect is_replaying(tab)
    wait(12s)
  }

  expect verdict(tab) == ["One perfect reverse", "33.2 m"]
}

test "after Watch, a later press at the same spot starts afresh, and so does a key at once" {
  device = each(Device.all)
  tab = open_on(device)
  tab.store(:local, "entry/0", saved_drive(tidy))
  at = click_in_book(tab, device, watch_meadow)
  wait(1s)
  expect is_replaying(tab)
  click_at(tab, device, at)
  expect not is_replaying(tab)

  _ = click_in_book(tab, device, watch_meadow)
  expect is_replaying(tab)
  tab.press("down")
  expect not is_replaying(tab)
}
