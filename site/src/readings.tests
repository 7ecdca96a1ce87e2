// Helpers that read what the page shows, so that each selector is spelled out once.
import test_tabs { BoundingBox, BrowserTab, css }

pub const meadow = "1. Buttercup Meadow"
pub const sandy_bottom = "2. Sandy Bottom"

// The signs and controls.
pub const panels = ".sign, .toolbar, .hint, .pedal, .wheel, .verdict"

// All that lies over the canvas, including anything that's added later. The dashboard's own boxes
// are clear, so this takes what's in them.
pub const overlays =
  ":is(main > :not(canvas, .dashboard), .dashboard > :not(.controls), .controls > *)"

pub fn site(tab: BrowserTab) -> Text { tab.texts(css(".sign h2")).join("") }

// The onlookers, the pulls and the bumps.
pub fn tallies(tab: BrowserTab) -> List<Text> { tab.texts(css(".sign dd")) }

// It's empty if there's no hint.
pub fn hint(tab: BrowserTab) -> Text { tab.texts(css(".hint")).join("") }

// In degrees to the right.
pub fn wheel(tab: BrowserTab) -> Text? { tab.attribute(css(".wheel"), "aria-valuenow") }

pub fn lit_pedals(tab: BrowserTab) -> List<Text> { tab.texts(css(".pedal.held")) }

// It's empty if there's no pointer.
pub fn flag_pointer(tab: BrowserTab) -> Text { tab.texts(css(".flag-pointer")).join("") }

// The title, the distance, and any word about the book.
pub fn verdict(tab: BrowserTab) -> List<Text> { tab.texts(css(".verdict header > *")) }

pub fn dialog_count(tab: BrowserTab) -> Int { tab.count(css("dialog")) }

pub fn rows_of_open_book(tab: BrowserTab) -> List<Text> { tab.texts(css(".book tbody tr")) }

// Opens the book, reads it and closes it.
pub fn rows(tab: BrowserTab) -> List<Text> {
  tab.press("b")
  texts = rows_of_open_book(tab)
  tab.press("escape")
  texts
}

pub fn boxes_in(tab: BrowserTab, selector: Str) -> List<BoundingBox> {
  if tab.count(css(selector)) == 0 { [] } else { tab.bounding_boxes(css(selector)) }
}
