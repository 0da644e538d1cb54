import json
import test_tabs { css, in_row, open_tab, wait }
import ../rules/examples { day, edge_deals, five_deals, five_deals_and_quotas }
import ../rules/snapshot { Snapshot }
import ../state/workspace { Backup }
import ../testing/readings { forecasts, rows }
import ../testing/setup { open_board, open_reviewed, open_reviewed_twice }
import ../testing/steps { edit_deal, edit_quota, restore_file, review }

with test_tabs

test "each review has its forecast, and the change from the one before" {
  tab = open_board(edge_deals())
  review(tab, note: "First")
  edit_deal(tab, "Yard", "Stage", "Lost")
  review(tab)
  tab.click("Reviews")
  expect rows(tab) == [
    "Mar 2, 2027, 9:00 AM $8,500.01 −$2,000.00 · Why? No quota",
    "Mar 1, 2027, 9:00 AM First $10,500.01 No quota",
  ]

  expect forecasts(tab) == ["$10,500.01 Mar 1", "$8,500.01 Mar 2", "$8,500.01 Now"]
  tab.type("Quarter", "Q2 2027")
  expect rows(tab)[0] == "Mar 2, 2027, 9:00 AM $6,000.00 $0.00 · Why? No quota"
  expect forecasts(tab)[0] == "$6,000.00 Mar 1"
}

test "no edit, change of odds or Undo alters a snapshot" {
  tab = open_board(edge_deals())
  edit_deal(tab, "Yard", "Amount in dollars", "30k")
  review(tab)
  tab.click("Undo")
  tab.type("Odds for Proposal", "90")
  edit_deal(tab, "Mill", "Closing date", "2027-09-01")
  tab.click("Edit Farm")
  tab.click("Delete")
  tab.click("Reviews")
  if each(false, true) { tab.reload() }
  tab.click("Mar 1, 2027, 9:00 AM")
  expect tab.is_visible("The whole team's forecast for all quarters was $17,500.01.")
  expect tab.texts(css("dialog tbody tr")) == [
    "Quay Bo Negotiation, 75% Apr 1, 2027 $8,000.00 $6,000.00",
    "Mill Ana Proposal, 50% Mar 15, 2027 $10,000.01 $5,000.01",
    "Farm Ana Won, 100% Feb 10, 2027 $3,500.00 $3,500.00",
    "Yard Bo Lead, 10% Mar 31, 2027 $30,000.00 $3,000.00",
    "Mine Bo Lost, 0% Mar 15, 2027 $50,000.00 $0.00",
  ]
}

test "two tabs keep each other's snapshots" {
  tab = open_board(edge_deals())
  other = open_tab("/?screen=reviews")
  review(tab)
  review(other)
  expect other.count(css("tbody tr")) == 2
}

test "a snapshot is only deleted after a yes" {
  tab = open_board(edge_deals())
  review(tab)
  tab.click("Reviews")
  for answer in ["Cancel", "Delete"] {
    tab.click("Delete Mar 1, 2027, 9:00 AM")
    tab.click(answer)
  }

  expect tab.is_visible("There are no snapshots yet. Save one at each review.")
}

test "a review's change links to its own account" {
  tab = open_tab("/?screen=reviews")
  tab.click(in_row("Lowered the odds for Qualified", "Why?"))

  // The sample then had $338,500 of qualified deals, whose odds fell by 5%.
  expect tab.texts(css(".loss")) == ["Odds changed −$16,925.00"]
  expect tab.texts(css(".total .label")) == ["Feb 1", "Feb 8"]
}

test "reviews stay in the order that they were saved in" {
  tab = open_tab("/?screen=reviews")
  review(tab)
  tab.reload()
  expect tab.texts(css(".column .muted"))[5..] == ["Feb 22", "Mar 1", "Now"]
}

test "someone who has no deals left still has their past reviews" {
  tab = open_board(edge_deals())
  review(tab)
  for name in ["Mill", "Farm"] { edit_deal(tab, name, "Salesperson", "Bo") }
  tab.click("Reviews")
  tab.type("Whose deals", "Ana")
  expect rows(tab) == ["Mar 1, 2027, 9:00 AM $8,500.01 No quota"]
}

test "the keys can find a past review's total for each stage" {
  tab = open_board(edge_deals())
  review(tab)
  edit_deal(tab, "Yard", "Stage", "Lost")
  tab.click("Reviews")
  tab.press_in("Whose deals", "tab")
  wait(1s)
  expect tab.is_visible("Lead: $2,000.00 · Proposal: $5,000.01 · Won: $3,500.00")
}

test "each review's gap is by its own quotas, which it lists, whatever has changed since" {
  tab = open_reviewed_twice(five_deals(), five_deals_and_quotas())
  edit_deal(tab, "Acme", "Salesperson", "Bo")
  tab.click("Quotas")
  edit_quota(tab, "Ana", "60k")
  tab.click("Reviews")
  if each(false, true) { tab.reload() }
  expect tab.texts(css("tbody .gap")) == ["$49,000.00 short", "No quota"]
  tab.type("Whose deals", "Ana")
  expect tab.texts(css("tbody .gap")) == ["$30,000.00 short", "No quota"]
  tab.type("Quarter", "All quarters")
  expect rows(tab)
    == ["Mar 2, 2027, 9:00 AM $70,000.00 $0.00 · Why?", "Mar 1, 2027, 9:00 AM $70,000.00"]

  tab.click("Mar 2, 2027, 9:00 AM")
  expect tab.texts(css(".quotas tbody tr")) == ["Ana Q1 2027 $100,000.00", "Bo Q1 2027 $20,000.00"]
}

test "every review is listed, and the last 12 are charted" {
  pipeline = five_deals_and_quotas()
  tab = open_reviewed(pipeline, screen: "Reviews")
  snapshots = List.filled_by(14, at => {
    Snapshot("{at}", day("2027-02-{(at + 1).zero_pad(2)}").start_of_day(), "", pipeline)
  })

  restore_file(
    tab,
    json.encode(Backup { pipeline, snapshots }),
    "5 deals, 2 quotas and 14 snapshots",
  )
  expect tab.texts(css("tbody button.link"))
    == List.filled_by(14, at => "Feb {14 - at}, 2027, 12:00 AM")
  expect forecasts(tab) == List.filled_by(12, at => "$71,000.00 Feb {at + 3}") + ["$71,000.00 Now"]
}
