// Tests of the help, and of what the warden does while it's open.
import test_tabs { css, open_tab, wait }
import ./readings { dialog_count, hint, verdict }
import ./visit { Visit }

with test_tabs

test "the help explains parking, the crowd and the book, and its button closes it" {
  tab = open_tab("/")
  tab.press("?")
  expect tab.has_text(css("dialog"), "inside the bunting")
  expect tab.has_text(css("dialog"), "hold Forward on its own, they look 6 meters ahead")
  expect tab.has_text(css("dialog"), "The visitors' book keeps your best drive")
  tab.click("Right you are")
  expect dialog_count(tab) == 0
}

test "in any window, the help opens at its beginning, and the keyboard can close it" {
  tab = open_tab("/")
  (width, height) = each((740, 340), (360, 640), (800, 600), (1280, 800))
  tab.resize(width, height)
  tab.press("?")
  heading = tab.bounding_box(css("dialog h2"))
  expect tab.bounding_box(css("dialog")).y <= heading.y

  tab.press("tab")
  tab.press("enter")
  expect dialog_count(tab) == 0
}

test "the warden doesn't drive off while a new player reads the help" {
  set_time_limit(30m)
  tab = Visit().tab
  tab.click("How to play")
  wait(15s)
  tab.click("Right you are")
  expect hint(tab).contains("Reverse to the flag")
}

test "the warden drives on and parks while the help is open" {
  set_time_limit(30m)
  tab = Visit(width: 400, height: 400).tab
  for key in ["p", "?"] { tab.press(key) }
  wait(40s)
  tab.click("Right you are")
  expect verdict(tab) == ["That's how it's done", "33.0 m"]
}
