import test_tabs { BrowserTab }
import ../views/team { edit_deal, open_team }

with test_tabs

fn asks_at_a_reload(tab: BrowserTab) -> Bool {
  tab.reload()
  tab.browser_messages() == ["Leave site?"]
}

test "an edit that there was no room for isn't lost without a question" {
  tab = open_team()
  tab.set_storage_full(true)
  edit_deal(tab, "Dock", "Amount in dollars", "1m")
  tab.click("Forecast")
  expect asks_at_a_reload(tab)
}
