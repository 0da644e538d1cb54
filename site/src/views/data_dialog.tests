import test_tabs { BrowserTab, css }
import ../rules/examples { five_deals, five_deals_and_quotas }
import ../state/fake_shelf { FakeShelf }
import ../state/shelf { Entry, Shelf }
import ../testing/readings { forecasts, lane, rows }
import ../testing/setup { damage_deals, open_board, open_reviewed_twice }
import ../testing/steps { backed_up, empty_board, open_backup, restore_file, review }

with test_tabs

test "a backup brings back the deals, the odds and the snapshots" {
  tab = open_board(five_deals())
  review(tab, note: "Kept")
  tab.type("Odds for Lead", "20")
  backup = backed_up(tab)
  if each(true, false) {
    for control in ["Your data", "Load the sample", "Replace everything"] { tab.click(control) }
    expect lane(tab, "lost") == ["Foxglove Pharma"] and tab.is_disabled("Undo")
  }

  restore_file(tab, backup, "5 deals and 1 snapshot")
  tab.visit("/?screen=reviews")
  expect forecasts(tab) == ["$71,000.00 Mar 1", "$72,000.00 Now"]
}

test "emptying the board clears the quotas, and a backup brings them back" {
  set_time_limit(120s)
  tab = open_reviewed_twice(five_deals(), five_deals_and_quotas())
  tab.click("Quotas")
  standings = rows(tab)
  expect standings[0].starts_with("Ana $100,000.00")
  backup = backed_up(tab)
  empty_board(tab)
  expect tab.is_visible("Nobody has a quota or a deal in Q1 2027")
  restore_file(tab, backup, "5 deals, 2 quotas and 2 snapshots")
  expect rows(tab) == standings
  for control in ["Reviews", "Mar 2, 2027, 9:00 AM"] { tab.click(control) }
  expect tab.texts(css(".quotas tbody tr")) == ["Ana Q1 2027 $100,000.00", "Bo Q1 2027 $20,000.00"]
}

test "a backup from before quotas restores with none, and with the forecasts that it had" {
  acme = `{"id":"a","name":"Acme","owner":"Ana","stage":"proposal","amount":8000000,"closes":"2027-03-15"}`
  older =
    `{"deals":[` + acme + `],"odds":{"lead":10,"qualified":25,"proposal":50,"negotiation":75}}`
  snapshot = `{"id":"s","taken_at":"2027-02-22T09:00:00Z","note":"","pipeline":` + older + "}"
  tab = open_reviewed_twice(five_deals(), five_deals_and_quotas())
  tab.click("Quotas")
  backup = `{"pipeline":` + older + `,"snapshots":[` + snapshot + "]}"
  restore_file(tab, backup, "1 deal and 1 snapshot")
  expect rows(tab) == ["Ana No quota $0.00 $40,000.00", "Whole team No quota $0.00 $40,000.00"]
  tab.click("Reviews")
  expect rows(tab) == ["Feb 22, 2027, 9:00 AM $40,000.00 No quota"]
}

test "a file that isn't a backup erases nothing" {
  tab = open_board(five_deals())
  open_backup(tab, `{}`)
  expect tab.is_visible("That file isn't a backup that this page can read.")
  tab.click("Close")
  expect lane(tab, "lead") == ["Dock"]
}

test "the question before erasing counts a snapshot that couldn't be read" {
  tab = open_board(five_deals())
  tab.store_file("snapshots/first", "damaged".bytes)
  for control in ["Your data", "Empty the board"] { tab.click(control) }
  expect tab.has_text(css("dialog"), "It also erases 1 snapshot that couldn't be read.")
}

type SavedPart = deals | one_snapshot | all_snapshots

// Returns the page's words for what will be unreadable after a reload.
fn spoil(tab: BrowserTab, part: SavedPart) -> Text {
  match part {
    :deals => {
      damage_deals(tab)
      "the deals"
    }
    :one_snapshot => {
      Shelf.list.answer_next(:listed([Entry { id: "first", text: none }]))
      "1 snapshot"
    }
    :all_snapshots => {
      Shelf.list.answer_next(:refused)
      "the snapshots"
    }
  }
}

test "whatever can't be read is named before it's left out or erased" with Shelf = FakeShelf {} {
  tab = open_board(five_deals())
  tab.click("Your data")
  expect tab.has_text(css("dialog"), "A backup has them all.")
  spoiled = spoil(tab, each(SavedPart.all))
  tab.reload()
  tab.click("Your data")
  expect not tab.has_text(css("dialog"), "A backup has them all.")
  expect tab.is_visible("A backup leaves out {spoiled} that couldn't be read.")
  tab.click(each("Empty the board", "Load the sample"))
  expect tab.has_text(css("dialog"), "It also erases {spoiled} that couldn't be read.")
}
