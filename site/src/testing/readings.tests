// What the page shows, for any page test to read back.
import test_tabs { BrowserTab, css }

pub fn board_forecast(tab: BrowserTab) -> Text { tab.texts(css(".stats dd"))[0] }

// Each person's gap on Quotas, and then the team's.
pub fn gaps(tab: BrowserTab) -> List<Text> { tab.texts(css("tbody .gap")) }

pub fn lane(tab: BrowserTab, stage: Str) -> List<Text> {
  tab.texts(css(".stage-{stage} .deal-name"))
}

// Those on offer under "Whose deals", after the whole team.
pub fn on_offer(tab: BrowserTab) -> List<Text> {
  tab.texts(css("[aria-label='Whose deals'] option"))[1..]
}

pub fn rows(tab: BrowserTab) -> List<Text> { tab.texts(css("tbody tr")) }

// The names in the rows of Forecast or Quotas.
pub fn salespeople(tab: BrowserTab) -> List<Text> { tab.texts(css("tbody .person")) }

// Each column of the chart on Forecast or Reviews.
pub fn forecasts(tab: BrowserTab) -> List<Text> { tab.texts(css(".chart .column")) }

pub fn dialog_alerts(tab: BrowserTab) -> List<Text> { tab.texts(css("dialog .alert")) }
