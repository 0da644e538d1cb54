import test_tabs
import ../rules/examples { five_deals, five_deals_and_quotas }
import ../testing/readings { board_forecast, lane }
import ../testing/setup { open_board, open_reviewed }
import ../testing/steps { edit_deal, enter_odds }

with test_tabs

test "a deletion and a change of odds can be undone and redone" {
  tab = open_board(five_deals())
  tab.type("Odds for Lead", "15")
  tab.click("Edit Dock")
  tab.click("Delete")
  tab.press("ctrl+z")
  expect lane(tab, "lead") == ["Dock"] and tab.value("Odds for Lead") == "15"
  tab.click("Undo")
  expect tab.value("Odds for Lead") == "10" and tab.is_disabled("Undo")
  tab.click("Redo")
  tab.press("ctrl+shift+z")
  expect lane(tab, "lead").is_empty() and tab.is_disabled("Redo")
}

test "saving a deal unchanged leaves nothing to undo" {
  tab = open_board(five_deals())
  edit_deal(tab, "Dock", "Name", "Dock")
  expect tab.is_disabled("Undo")
}

test "Undo covers the last 100 edits" {
  set_time_limit(120s)
  tab = open_reviewed(five_deals_and_quotas())
  for odds in 0..=100 { enter_odds(tab, "Lead", "{odds}") }
  expect board_forecast(tab) == "$80,000.00"
  for _ in 0..100 { tab.click("Undo") }
  expect tab.value("Odds for Lead") == "0" and board_forecast(tab) == "$70,000.00"
  expect tab.is_disabled("Undo")
}
