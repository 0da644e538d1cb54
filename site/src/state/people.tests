import json
import test_tabs { BrowserTab, css }
import ../rules/deal { Deal }
import ../rules/examples {
  day, five_deals, pipeline_of, q1, renamed, two_quarters_of_quotas, with_quotas,
}
import ../rules/pipeline { Pipeline }
import ../rules/snapshot { Snapshot }
import ../testing/readings { forecasts, gaps, on_offer, rows, salespeople }
import ../testing/setup { damage_deals, open_board, store_board }
import ../testing/steps { add_deal, backed_up, edit_deal, rename, restore_file, review }
import ./workspace { Backup }

with test_tabs

// There's a snapshot that has Bo, who's chosen. Then another tab renames Bo to Abe.
fn open_with_bo_renamed_elsewhere() -> BrowserTab {
  tab = open_board(two_quarters_of_quotas())
  review(tab)
  tab.type("Whose deals", "Bo")
  store_board(tab, renamed(two_quarters_of_quotas(), "Bo", "Abe"))
  tab
}

test "someone who's renamed stays chosen, and their past figures follow them" {
  tab = open_with_bo_renamed_elsewhere()
  expect on_offer(tab) == ["Abe", "Ana"] and tab.value("Whose deals") == "Abe"
  edit_deal(tab, "Dock", "Stage", "Qualified")
  expect tab.texts(css(".stats dd"))[..2] == ["$2,500.00", "+$1,500.00"]
  tab.click("Reviews")
  expect rows(tab) == ["Mar 1, 2027, 9:00 AM $1,000.00 $19,000.00 short"]
  expect forecasts(tab) == ["$1,000.00 Mar 1", "$2,500.00 Now"]
  for control in ["Changes", "Copy as text"] { tab.click(control) }
  expect tab.copied() == """
    Abe's Q1 2027 forecast rose by $1,500.00 to $2,500.00.

    Mar 1: $1,000.00
    Advanced: +$1,500.00
      Dock: +$1,500.00 (Lead 10% → Qualified 25%)
    Now: $2,500.00

    Against quota
    Mar 1: $19,000.00 short
      Abe: forecast +$1,500.00, quota $20,000 (unchanged), effect +$1,500.00
    Now: $17,500.00 short
    """
}

test "an open tab keeps its names when the saved deals become unreadable" {
  tab = open_with_bo_renamed_elsewhere()
  damage_deals(tab)
  expect on_offer(tab) == ["Abe", "Ana"] and tab.value("Whose deals") == "Abe"
}

test "a page that opens on unreadable deals has the last snapshot's names, and so has its backup" {
  set_time_limit(120s)
  tab = open_with_bo_renamed_elsewhere()
  review(tab)
  damage_deals(tab)
  tab.visit("/?screen=reviews")
  expect on_offer(tab) == ["Abe", "Ana"]
  restore_file(tab, backed_up(tab), "0 deals and 2 snapshots")
  expect on_offer(tab) == ["Abe", "Ana"]
}

// There's a snapshot that has Bo, who's then renamed to Abe in this tab.
fn open_and_rename_bo() -> BrowserTab {
  tab = open_board(two_quarters_of_quotas())
  review(tab)
  tab.click("Forecast")
  rename(tab, "Bo", "Abe")
  tab
}

fn expect_no_change(tab: BrowserTab) {
  tab.click("Changes")
  expect tab.is_visible("Nothing changed.") and tab.is_visible("No forecast or quota changed.")
}

test "a rename alone is no change, even if it's undone after a snapshot" {
  set_time_limit(120s)
  tab = open_and_rename_bo()
  expect_no_change(tab)
  review(tab)
  expect_no_change(tab)
  tab.click("Undo")
  expect_no_change(tab)
  tab.reload()
  expect on_offer(tab) == ["Ana", "Bo"]
  tab.type("Whose deals", "Bo")
  tab.click("Reviews")
  expect tab.texts(css("tbody .gap")) == ["$19,000.00 short", "$19,000.00 short"]
}

test "two people can exchange names, and each keeps their own past" {
  set_time_limit(120s)
  tab = open_and_rename_bo()
  rename(tab, "Ana", "Bo")
  rename(tab, "Abe", "Ana")
  expect_no_change(tab)
  tab.type("Whose deals", "Bo")
  tab.click("Reviews")
  expect rows(tab) == ["Mar 1, 2027, 9:00 AM $70,000.00 $30,000.00 short"]
}

test "a newcomer with an old name has none of its past, and isn't merged in by Undo" {
  set_time_limit(120s)
  tab = open_and_rename_bo()
  tab.click("Board")
  add_deal(tab, "Gum", "8k", "Bo")
  review(tab)
  tab.type("Whose deals", "Bo")
  tab.click("Reviews")
  newcomers: List<Text> = ["$0.00 Mar 1", "$800.00 Mar 2"]
  expect forecasts(tab)[..2] == newcomers
  for _ in 0..2 { tab.click("Undo") }
  expect on_offer(tab) == ["Ana", "Bo", "Bo (2)"] and tab.value("Whose deals") == "Bo (2)"
  expect forecasts(tab)[..2] == newcomers
}

test "a snapshot keeps the names that it was saved with, and says who has been renamed" {
  set_time_limit(120s)
  tab = open_and_rename_bo()

  // On Forecast the pointer would be left on a tooltip, which makes the day's wait slow.
  tab.click("Changes")
  review(tab)
  for control in ["Reviews", "Mar 1, 2027, 9:00 AM"] { tab.click(control) }
  expect tab.texts(css("dialog .notice")) == ["These are the names of that day. Bo is now Abe."]
  expect tab.texts(css(".quotas tbody tr"))[0] == "Bo Q2 2027 $40,000.00"
  for control in ["Close", "Mar 2, 2027, 9:00 AM"] { tab.click(control) }
  expect tab.count(css("dialog .notice")) == 0
  tab.click("Close")
  backup = json.decode<Backup>(backed_up(tab))
  expect backup.snapshots[0].pipeline == two_quarters_of_quotas()
}

test "two people who were saved apart stay apart, though their names now match" {
  set_time_limit(120s)
  (one, other): (Text, Text) = ("Bo Lee", "Bo\u{a0}Lee")
  theirs = five_deals().deals
    .map(deal => Deal { ..deal, owner: if deal.owner == "Ana" { one } else { other } })
  board = with_quotas(pipeline_of(theirs), q1, [(one, 100_000_00), (other, 20_000_00)])
  snapshot = Snapshot("a", day("2027-03-01").start_of_day(), "", board)
  tab = open_board(Pipeline(), screen: "Quotas")
  backup = json.encode(Backup { pipeline: board, snapshots: [snapshot] })
  restore_file(tab, backup, "5 deals, 2 quotas and 1 snapshot")
  expect gaps(tab) == ["$30,000.00 short", "$19,000.00 short", "$49,000.00 short"]
  expect_no_change(tab)

  tab.click("Board")
  edit_deal(tab, "Dock", "Amount in dollars", "20k")
  tab.click("Quotas")
  expect gaps(tab)[..2] == ["$30,000.00 short", "$18,000.00 short"]
  tab.click(css("tbody tr:nth-child(2) .person button"))
  tab.type("Name", "Abe")
  tab.click("Save")
  expect salespeople(tab) == ["Abe", "Bo Lee"]
  expect gaps(tab)[..2] == ["$18,000.00 short", "$30,000.00 short"]
}
