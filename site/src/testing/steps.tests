// What a person does on the page, for any page test to use.
import json
import test_tabs { BrowserTab, css, wait }
import ../rules/examples { heading }
import ../state/workspace { Backup }

pub fn drag_to(tab: BrowserTab, name: Str, stage: Str) {
  tab.drag("Move {name}", css(".stage-{stage} ul"))
}

pub fn enter_odds(tab: BrowserTab, stage: Str, odds: Str) {
  tab.type("Odds for {stage}", odds)
  tab.press("enter")
}

pub fn edit_deal(tab: BrowserTab, name: Str, field: Str, text: Str) {
  tab.click("Edit {name}")
  tab.type(field, text)
  tab.click("Save")
}

pub fn add_deal(tab: BrowserTab, name: Str, amount: Str, owner: Str) {
  tab.click("Add deal")
  tab.type("Salesperson", owner)
  tab.type("Name", name)
  tab.type("Amount in dollars", amount)
  tab.click("Save")
}

pub fn edit_quota(tab: BrowserTab, owner: Str, amount: Str) {
  tab.click("Edit {owner}'s quota")
  tab.type("Amount in dollars", amount)
  tab.click("Save")
}

pub fn add_quota(tab: BrowserTab, owner: Str, amount: Str) {
  tab.click("Set a quota")
  tab.type("Salesperson", owner)
  tab.type("Amount in dollars", amount)
  tab.click("Save")
}

pub fn rename(tab: BrowserTab, from: Str, to: Str) {
  tab.click("Rename {from}")
  tab.type("Name", to)
  tab.click("Save")
}

pub fn save_snapshot(tab: BrowserTab) {
  for control in ["Save snapshot", "Save"] { tab.click(control) }
}

// Saves a snapshot, and then lets a day go by.
pub fn review(tab: BrowserTab, note: Str = "") {
  tab.click("Save snapshot")
  tab.type("Note (optional)", note)
  tab.click("Save")
  wait(24h)
}

pub fn choose_file(tab: BrowserTab, extension: Str, contents: [u8]) {
  tab.add_file("chosen{extension}", "text/plain", contents)
  tab.type(css("input[accept='{extension}']"), "chosen{extension}")
}

pub fn import_sheet(tab: BrowserTab, text: [u8]) {
  tab.click("Your data")
  choose_file(tab, ".csv", text)
}

// Each row has a line of its own, under the usual heading.
pub fn import_rows(tab: BrowserTab, lines: Str) { import_sheet(tab, "{heading}\n{lines}") }

pub fn exported(tab: BrowserTab) -> Text { download(tab, "Export CSV") }

pub fn backed_up(tab: BrowserTab) -> Text { download(tab, "Download a backup") }

fn download(tab: BrowserTab, button: Str) -> Text {
  earlier = tab.downloads().size
  for control in ["Your data", button, "Close"] { tab.click(control) }
  tab.downloads().get(earlier)?.text() else panic("nothing was downloaded")
}

pub fn empty_board(tab: BrowserTab) {
  for control in ["Your data", "Empty the board", "Erase everything"] { tab.click(control) }
}

pub fn open_backup(tab: BrowserTab, text: Str) {
  tab.click("Your data")
  choose_file(tab, ".json", text)
}

// `contents` is what the button has to say is in the file.
pub fn restore_file(tab: BrowserTab, text: Str, contents: Str) {
  open_backup(tab, text)
  for control in ["Restore {contents}", "Replace everything"] { tab.click(control) }
}

pub fn ask_to_restore(tab: BrowserTab, backup: Backup) {
  open_backup(tab, json.encode(backup))
  tab.click("Restore {backup.contents()}")
}

pub fn restore(tab: BrowserTab, backup: Backup, answer: Str = "Replace everything") {
  ask_to_restore(tab, backup)
  tab.click(answer)
}
