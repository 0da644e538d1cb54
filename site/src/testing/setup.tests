// Opens the page on a board, and reaches behind it to what's stored. A page test's clock starts on
// Monday, March 1, 2027. The boards are in rules/examples.tests.
import json
import test_tabs { BrowserTab, css, open_tab }
import ../rules/pipeline { Pipeline }
import ./steps { review, save_snapshot }

// People's browsers have their deals under this key, so it isn't taken from the code.
const slot_key = "pipeline"

// The board has no snapshots. `screen` is the label of the link to follow.
pub fn open_board(board: Pipeline, screen: Str? = none) -> BrowserTab {
  tab = open_tab("/")
  for control in ["Start with my own deals", "Erase everything"] { tab.click(control) }
  store_board(tab, board)
  if screen is some(label) { tab.click(label) }
  tab
}

// There's one snapshot of the board, and it's still March 1.
pub fn open_reviewed(board: Pipeline, screen: Str? = none) -> BrowserTab {
  tab = open_board(board, screen: screen)
  save_snapshot(tab)
  tab
}

// There's a snapshot of `first` from March 1, and of `second` from March 2. It's now March 3.
pub fn open_reviewed_twice(first: Pipeline, second: Pipeline) -> BrowserTab {
  tab = open_board(first)
  review(tab)
  store_board(tab, second)
  review(tab)
  tab
}

pub fn stored_json(tab: BrowserTab) -> Text {
  tab.stored(:unsent, slot_key) else panic("no deals are stored")
}

pub fn stored_board(tab: BrowserTab) -> Pipeline { json.decode<Pipeline>(stored_json(tab)) }

// The next three write as another tab would. A tab that's frozen wouldn't hear of that.
pub fn store_text(tab: BrowserTab, text: Str, is_heard: Bool = true) {
  tab.store(:unsent, slot_key, text, is_heard: is_heard)
}

pub fn store_board(tab: BrowserTab, board: Pipeline, is_heard: Bool = true) {
  store_text(tab, json.encode(board), is_heard: is_heard)
}

pub fn damage_deals(tab: BrowserTab, is_heard: Bool = true) {
  store_text(tab, "damaged", is_heard: is_heard)
}

pub fn is_still_damaged(tab: BrowserTab) -> Bool { stored_json(tab) == "damaged" }

// The simulated browser has no layout, so asking for a size moves the test to Chromium.
pub fn use_chromium(tab: BrowserTab) { _ = tab.bounding_box(css("main")) }
