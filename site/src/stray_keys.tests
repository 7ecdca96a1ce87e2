// Tests that Space and Enter only work a button that the player has Tabbed to.
import test_tabs { BrowserTab, css, wait }
import ./visit { Visit, meadow, sandy_bottom, site, tallies, verdict }

with test_tabs

const one_pull: List<Text> = ["30,400", "1", "0"]

fn tab_to(tab: BrowserTab, button: Str) {
  for _ in 0..12 {
    tab.press("tab")
    if tab.is_focused(button) { return }
  }

  panic("Tab doesn't reach it")
}

test "after a click on the toolbar and a pull forward, Space and Enter leave the attempt alone" {
  set_time_limit(30m)
  (button, name) = each(
    ("Start again", meadow),
    ("Skip to the next site", sandy_bottom),
    ("Let the warden do it", meadow),
  )
  var visit = Visit(width: 400, height: 640)
  tab = visit.tab
  tab.set_gpu_drawing(false)
  tab.click(button)
  if each(true, false) {
    visit.hold(:forward, 1s, is_drawn: false)
  } else {
    visit.drag("Forward", 0.0, 1s)
  }

  for key in ["space", "enter"] { tab.press(key) }
  expect site(tab) == name and tallies(tab) == one_pull
  expect not tab.has_text(css(".dashboard"), "warden")

  tab.reload()
  expect site(tab) == name and tallies(tab) == one_pull
}

test "Space works a button that's Tabbed to until you drive again, and Enter works a verdict's" {
  set_time_limit(30m)
  var visit = Visit(width: 400, height: 640)
  tab = visit.tab
  visit.hold(:forward, 1s, is_drawn: false)
  tab_to(tab, "Start again")
  tab.press("space")
  expect tallies(tab) == ["30,000", "0", "0"]

  visit.hold(:forward, 1s, is_drawn: false)
  tab.press("space")
  expect tallies(tab) == one_pull

  tab.press("p")
  wait(22s)
  expect verdict(tab)[0] == "That's how it's done"
  tab.press("enter")
  expect site(tab) == sandy_bottom
}
