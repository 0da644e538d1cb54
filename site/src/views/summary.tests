import test_tabs { BrowserTab, css }
import ../rules/examples { five_deals_and_quotas }
import ../testing/setup { open_board }

with test_tabs

fn quota_figures(tab: BrowserTab) -> List<Text> { tab.texts(css(".stats dd"))[3..] }

test "the board gives the quota and the gap for the chosen quarter and salesperson" {
  tab = open_board(five_deals_and_quotas())
  expect quota_figures(tab) == ["$120,000.00", "$49,000.00 short"]
  tab.type("Whose deals", "Bo")
  expect quota_figures(tab) == ["$20,000.00", "$19,000.00 short"]
  for whose in ["Bo", "Whole team"] {
    tab.type("Whose deals", whose)
    for period in ["Q2 2027", "All quarters"] {
      tab.type("Quarter", period)
      expect quota_figures(tab).is_empty()
    }
  }
}
