// The team that the page tests start with. Their clock starts on Monday, March 1, 2027.
import json
import test_tabs { BrowserTab, css, open_tab, wait }
import ../rules/pipeline { Pipeline }

// The board has no snapshots. `screen` is the label of the link to follow.
pub fn open_board(board: Pipeline, screen: Str? = none) -> BrowserTab {
  tab = open_tab("/")
  for control in ["Start with my own deals", "Erase everything"] { tab.click(control) }
  tab.store(:unsent, "pipeline", json.encode(board))
  if screen is some(label) { tab.click(label) }
  tab
}

// There's one snapshot of the board, and it's still March 1.
pub fn open_reviewed(board: Pipeline, screen: Str? = none) -> BrowserTab {
  tab = open_board(board, screen: screen)
  for control in ["Save snapshot", "Save"] { tab.click(control) }
  tab
}

// There's a snapshot of `first` from March 1, and of `second` from March 2. It's now March 3.
pub fn open_reviewed_twice(first: Pipeline, second: Pipeline) -> BrowserTab {
  tab = open_board(first)
  review(tab)
  tab.store(:unsent, "pipeline", json.encode(second))
  review(tab)
  tab
}

pub fn board_forecast(tab: BrowserTab) -> Text { tab.texts(css(".stats dd"))[0] }

// Each person's gap on Quotas, and then the team's.
pub fn gaps(tab: BrowserTab) -> List<Text> { tab.texts(css("tbody .gap")) }

pub fn lane(tab: BrowserTab, stage: Str) -> List<Text> {
  tab.texts(css(".stage-{stage} .deal-name"))
}

pub fn drag_to(tab: BrowserTab, name: Str, stage: Str) {
  tab.drag("Move {name}", css(".stage-{stage} ul"))
}

pub fn enter_odds(tab: BrowserTab, stage: Str, odds: Str) {
  tab.type("Odds for {stage}", odds)
  tab.press("enter")
}

pub fn edit_deal(tab: BrowserTab, name: Str, field: Str, text: Str) {
  tab.click("Edit {name}")
  tab.type(field, text)
  tab.click("Save")
}

pub fn add_deal(tab: BrowserTab, name: Str, amount: Str, owner: Str) {
  tab.click("Add deal")
  tab.type("Salesperson", owner)
  tab.type("Name", name)
  tab.type("Amount in dollars", amount)
  tab.click("Save")
}

pub fn edit_quota(tab: BrowserTab, owner: Str, amount: Str) {
  tab.click("Edit {owner}'s quota")
  tab.type("Amount in dollars", amount)
  tab.click("Save")
}

pub fn add_quota(tab: BrowserTab, owner: Str, amount: Str) {
  tab.click("Set a quota")
  tab.type("Salesperson", owner)
  tab.type("Amount in dollars", amount)
  tab.click("Save")
}

pub fn rename(tab: BrowserTab, from: Str, to: Str) {
  tab.click("Rename {from}")
  tab.type("Name", to)
  tab.click("Save")
}

// Those on offer under "Whose deals", after the whole team.
pub fn on_offer(tab: BrowserTab) -> List<Text> {
  tab.texts(css("[aria-label='Whose deals'] option"))[1..]
}

pub fn rows(tab: BrowserTab) -> List<Text> { tab.texts(css("tbody tr")) }

// Saves a snapshot, and then lets a day go by.
pub fn review(tab: BrowserTab, note: Str = "") {
  tab.click("Save snapshot")
  tab.type("Note (optional)", note)
  tab.click("Save")
  wait(24h)
}

pub fn choose_file(tab: BrowserTab, extension: Str, contents: [u8]) {
  tab.add_file("chosen{extension}", "text/plain", contents)
  tab.type(css("input[accept='{extension}']"), "chosen{extension}")
}

pub fn import_sheet(tab: BrowserTab, text: [u8]) {
  tab.click("Your data")
  choose_file(tab, ".csv", text)
}
