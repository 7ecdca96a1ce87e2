// Tests that Space and Enter only work a button that the player has Tabbed to.
import random { Rng }
import test_tabs { BrowserTab, css, in_row, wait }
import ./game/drives { shuttle }
import ./game/saved
import ./readings { dialog_count, hint, meadow, sandy_bottom, site, tallies, verdict }
import ./visit { Device, Visit, open_on }

with test_tabs

const one_pull: List<Text> = ["30,400", "1", "0"]

fn tab_to(tab: BrowserTab, button: Str) {
  for _ in 0..12 {
    tab.press("tab")
    if tab.is_focused(button) { return }
  }

  panic("Tab doesn't reach it")
}

test "after a click on the toolbar and a pull forward, Space and Enter leave the attempt alone" {
  set_time_limit(30m)
  (button, name) = each(
    ("Start again", meadow),
    ("Skip to the next site", sandy_bottom),
    ("Let the warden do it", meadow),
  )
  var visit = Visit(width: 400, height: 640)
  tab = visit.tab
  tab.click(button)
  if each(true, false) {
    visit.hold(:forward, 1s, is_drawn: false)
  } else {
    visit.drag("Forward", 0.0, 1s)
  }

  for key in ["space", "enter"] { tab.press(key) }
  expect site(tab) == name and tallies(tab) == one_pull
  expect not hint(tab).contains("warden")

  tab.reload()
  expect site(tab) == name and tallies(tab) == one_pull
}

test "Space works a button that's Tabbed to until you drive again, and Enter works a verdict's" {
  set_time_limit(30m)
  var visit = Visit(width: 400, height: 640)
  tab = visit.tab
  visit.hold(:forward, 1s, is_drawn: false)
  tab_to(tab, "Start again")
  tab.press("space")
  expect tallies(tab) == ["30,000", "0", "0"]

  visit.hold(:forward, 1s, is_drawn: false)
  tab.press("space")
  expect tallies(tab) == one_pull

  tab.press("p")
  wait(22s)
  expect verdict(tab)[0] == "That's how it's done"
  tab.press("enter")
  expect site(tab) == sandy_bottom
}

test "a pedal that's still held after Tab counts as driving since" {
  set_time_limit(30m)
  tab = Visit(width: 400, height: 640).tab
  tab.key_down("up")
  tab_to(tab, "Start again")
  wait(1s)
  tab.key_up("up")
  tab.press("space")
  expect tallies(tab) == one_pull
}

const tools: List<Text> = [
  "Look around", "Start again", "Let the warden do it", "Skip to the next site",
  "The visitors' book", "How to play",
]

type Step =
  | drive_by_key
  | drive_by_finger
  | drive_by_mouse
  | come_back
  | tab
  | click_tool
  | tap_tool
  | slide_off_tool
  | slide_off_drive
  | shortcut

fn any_of(edit rng: Rng, choices: [Text]) -> Text { choices[rng.below(choices.size)] }

// This gives a button the focus without working it.
fn slide_off(tab: BrowserTab, button: Str) {
  tab.point_at(button, 10.0, 10.0)
  tab.pointer_down()
  tab.point_at(button, -20.0, 10.0)
  tab.point_at(button, 10.0, -12.0)
  tab.pointer_up()
}

fn perform(tab: BrowserTab, step: Step, edit rng: Rng, attempt: Str) {
  controls: List<Text> = ["Forward", "Reverse", "Steering wheel"]
  match step {
    :drive_by_key => tab.press(any_of(edit rng, ["left", "right", "up", "down"]))
    :drive_by_finger => {
      // A finger that moves makes no tap, so the browser leaves the focus where it is.
      control = any_of(edit rng, controls)
      tab.finger_down(control, 20.0, 30.0)
      tab.finger_move(control, 70.0, 30.0)
      tab.finger_up()
    }
    :drive_by_mouse => tab.click(any_of(edit rng, controls))
    :come_back => {
      tab.store(:local, "attempt", attempt)
      tab.reload()
    }
    :tab => tab.press(any_of(edit rng, ["tab", "shift+tab"]))
    :click_tool => tab.click(any_of(edit rng, tools))
    :tap_tool => tab.tap(any_of(edit rng, tools))
    :slide_off_tool => slide_off(tab, any_of(edit rng, tools))
    :slide_off_drive => {
      tab.press("b")
      slide_off(tab, in_row(meadow, "Drive"))
    }
    :shortcut => tab.press(any_of(edit rng, ["m", "r", "b", "?"]))
  }
}

// Four of the tools and the book's buttons forget what's kept, and the rest show on the page.
fn key_works_a_button(tab: BrowserTab, key: Str) -> Bool {
  tab.store(:local, "attempt", "kept", is_heard: false)
  before = (tab.attribute(css("[aria-pressed]"), "aria-pressed"), dialog_count(tab))
  tab.press(key)
  after = (tab.attribute(css("[aria-pressed]"), "aria-pressed"), dialog_count(tab))
  after != before or tab.stored(:local, "attempt") != "kept"
}

test "whatever else you do, Space and Enter work a tool only if you've Tabbed to one since driving" {
  set_time_limit(10m)
  device = each(Device.all)
  tab = open_on(device)
  attempt = saved.text_of_attempt(shuttle(10))
  var rng = random.new(Int(device)), has_tabbed = false, refused = 0, worked = 0
  tab.press("left")
  for _ in 0..120 {
    step = Step.all[rng.below(Step.all.size)]
    perform(tab, step, edit rng, attempt)
    key = any_of(edit rng, ["space", "enter"])
    if step is :drive_by_key | :drive_by_finger | :drive_by_mouse | :come_back {
      has_tabbed = false
    }

    if step == :tab and tab.count(css(".toolbar :focus")) == 1 {
      has_tabbed = true
      expect key_works_a_button(tab, key)
      worked += 1
    }

    // A dialog hands the focus back as it closes, so try the key on both sides of that.
    if dialog_count(tab) > 0 {
      expect not key_works_a_button(tab, key)
      tab.press("escape")
    }

    if not has_tabbed {
      expect not key_works_a_button(tab, key)
      refused += 1
    }
  }

  expect refused > 50 and worked > 3
}

test "until you first drive, Enter works the tool that you clicked" {
  tab = open_on(:mouse)
  tab.click("Skip to the next site")
  tab.press("enter")
  expect site(tab) == "3. Drizzlecombe Farm"
}
