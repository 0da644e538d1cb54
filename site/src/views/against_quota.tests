import test_tabs { BrowserTab, css }
import ../rules/examples { five_deals, five_deals_and_quotas, two_quarters_of_quotas }
import ../testing/setup { open_board, open_reviewed_twice }
import ../testing/steps { add_quota, edit_deal, edit_quota, review }

with test_tabs

fn account(tab: BrowserTab) -> List<Text> {
  tab.texts(css(".against-quota .side, .against-quota tbody tr"))
}

test "the effects lead from one gap to the other, on the screen and in the copied text" {
  tab = open_reviewed_twice(five_deals(), five_deals_and_quotas())
  edit_deal(tab, "Acme", "Salesperson", "Bo")
  edit_deal(tab, "Dock", "Stage", "Qualified")
  tab.click("Quotas")
  edit_quota(tab, "Ana", "60k")
  for control in ["Changes", "Copy as text"] { tab.click(control) }
  expect account(tab) == [
    "Mar 2 $49,000.00 short",
    "Ana −$40,000.00 $100,000 → $60,000 $0.00",
    "Bo +$41,500.00 $20,000 (unchanged) +$41,500.00",
    "Now $7,500.00 short",
  ]
  expect tab.copied() == """
    The Q1 2027 forecast rose by $1,500.00 to $72,500.00.

    Mar 2: $71,000.00
    Advanced: +$1,500.00
      Dock: +$1,500.00 (Lead 10% → Qualified 25%)
    Reassigned: $0.00
      Acme: $0.00 (Ana → Bo)
    Now: $72,500.00

    Against quota
    Mar 2: $49,000.00 short
      Ana: forecast −$40,000.00, quota $100,000 → $60,000, effect $0.00
      Bo: forecast +$41,500.00, quota $20,000 (unchanged), effect +$41,500.00
    Now: $7,500.00 short
    """

  tab.click("Reviews")
  expect tab.texts(css("tbody .gap")) == ["$49,000.00 short", "No quota"]
}

test "a raised quota moves the gap, and not the forecast or any deal" {
  tab = open_reviewed_twice(five_deals(), five_deals_and_quotas())
  tab.click("Quotas")
  edit_quota(tab, "Bo", "25k")
  tab.click("Changes")
  expect tab.is_visible("The Q1 2027 forecast held at $71,000.00")
  expect tab.is_visible("No deal changed.")
  expect account(tab)
    == ["Mar 2 $49,000.00 short", "Bo $0.00 $20,000 → $25,000 −$5,000.00", "Now $54,000.00 short"]

  tab.type("Whose deals", "Ana")
  expect account(tab) == ["Mar 2 $30,000.00 short", "Now $30,000.00 short"]

  tab.type("Whose deals", "Whole team")
  tab.type("Compare from", "Mar 1, 2027, 9:00 AM")
  expect account(tab) == [
    "Mar 1 No quota",
    "Ana $0.00 None → $100,000",
    "Bo $0.00 None → $25,000",
    "Now $54,000.00 short",
  ]
  tab.click("Copy as text")
  expect tab.copied()?.ends_with("Bo: forecast $0.00, quota none → $25,000\nNow: $54,000.00 short")
    == true
}

test "there's a section only if a side has a quota in view" {
  tab = open_reviewed_twice(five_deals(), five_deals_and_quotas())
  tab.click("Quotas")
  edit_quota(tab, "Bo", "")
  tab.click("Changes")
  tab.type("Whose deals", "Bo")
  expect account(tab) == ["Mar 2 $19,000.00 short", "Bo $0.00 $20,000 → None", "Now No quota"]
  for period in ["Q2 2027", "All quarters"] {
    tab.type("Quarter", period)
    tab.click("Copy as text")
    expect account(tab).is_empty() and tab.copied()?.contains("quota") == false
  }
}

test "someone whose only quota is cleared and set again has one row" {
  tab = open_board(two_quarters_of_quotas(), screen: "Quotas")
  add_quota(tab, "Cy", "15k")
  review(tab)
  edit_quota(tab, "Cy", "")
  add_quota(tab, "cy", "20k")
  tab.click("Changes")
  expect account(tab)
    == ["Mar 1 $64,000.00 short", "Cy $0.00 $15,000 → $20,000 −$5,000.00", "Now $69,000.00 short"]
}
