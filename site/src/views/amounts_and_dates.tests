// Amounts and dates are read alike, in each form and in an import.
import test_tabs
import ../rules/examples { a_deal, edge_deals, five_deals_and_quotas, heading, pipeline_of }
import ../testing/readings { dialog_alerts, forecasts }
import ../testing/setup { open_board, stored_json }
import ../testing/steps { edit_deal, edit_quota, import_rows, import_sheet, review }

with test_tabs

test "what may be a decimal comma is refused in a deal, a quota and an import" {
  set_time_limit(120s)
  tab = open_board(five_deals_and_quotas())
  saved = stored_json(tab)
  typed = each("0,750m", "1,250m", "$0,500")
  refused: List<Text> = ["Write the amount as 12500, 12,500.50 or 12.5k."]
  edit_deal(tab, "Dock", "Amount in dollars", typed)
  expect dialog_alerts(tab) == refused
  for control in ["Cancel", "Quotas"] { tab.click(control) }
  edit_quota(tab, "Bo", typed)
  expect dialog_alerts(tab) == refused
  tab.click("Cancel")
  import_sheet(tab, "{heading.replace(",", ";")}\nGum;Bo;Won;{typed};2027-03-25")
  expect tab.is_visible("Nothing was imported. Line 2: Write the amount as 12500.50.")
  expect stored_json(tab) == saved
}

test "the form and an import each take just the dates from 1900 on" {
  set_time_limit(120s)
  tab = open_board(edge_deals())
  tab.type("Quarter", "All quarters")
  way = each("form", "import")
  for date in ["0001-01-01", "0202-06-30", "1899-12-31", "1900-01-01", "9999-12-31"] {
    if way == "form" {
      edit_deal(tab, "Yard", "Closing date", date)
    } else {
      import_rows(tab, "Yard,Bo,Lead,1,{date}")
    }

    is_allowed = date >= "1900"
    expect stored_json(tab).contains(date) == is_allowed
    if not is_allowed {
      tab.click(if way == "form" { "Cancel" } else { "Close" })
    }
  }
}

test "a deal and a snapshot that were saved with an earlier date still open" {
  tab = open_board(pipeline_of([a_deal("Acme", :proposal, 80_000_00, closes: "0027-03-15")]))
  review(tab)
  tab.visit("/?screen=reviews")
  tab.type("Quarter", "Q1 27")
  expect forecasts(tab) == ["$40,000.00 Mar 1", "$40,000.00 Now"]
}
