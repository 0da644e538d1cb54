// The team that the page tests start with. Their clock starts on Monday, March 1, 2027.
import json
import test_tabs { BrowserTab, css, open_tab, wait }
import ../rules/deal { Deal }
import ../rules/examples { a_deal, five_deals, five_deals_and_quotas, pipeline_of }
import ../rules/pipeline { Pipeline }

pub fn open_with(deals: [Deal]) -> BrowserTab { open_pipeline(pipeline_of(deals)) }

pub fn open_pipeline(pipeline: Pipeline) -> BrowserTab {
  tab = open_tab("/")
  tab.click("Start with my own deals")
  tab.click("Erase everything")
  tab.store(:unsent, "pipeline", json.encode(pipeline))
  tab
}

// Q1 is forecast at 5,000.01 + 2,000 + 3,500 = $10,500.01, and Q2 at $6,000.
pub fn open_team() -> BrowserTab {
  open_with([
    a_deal("Mill", :proposal, 10_000_01),
    a_deal("Dock", :lead, 20_000_00, closes: "2027-03-31", owner: "Bo"),
    a_deal("Farm", :won, 3_500_00, closes: "2027-02-10"),
    a_deal("Mine", :lost, 50_000_00, owner: "Bo"),
    a_deal("Quay", :negotiation, 8_000_00, closes: "2027-04-01", owner: "Bo"),
  ])
}

// Q1 is forecast at 40,000 + 1,000 = $41,000, and there's one snapshot of that.
pub fn open_acme_and_dock() -> BrowserTab {
  tab = open_with([
    Deal { ..a_deal("Acme", :proposal, 80_000_00), id: "a1" },
    Deal { ..a_deal("Dock", :lead, 10_000_00, closes: "2027-03-20", owner: "Bo"), id: "d2" },
  ])
  for control in ["Save snapshot", "Save"] { tab.click(control) }
  tab
}

// There's a snapshot from March 1 with no quotas, and one from March 2 with Ana's and Bo's for Q1.
pub fn open_with_quotas() -> BrowserTab {
  tab = open_with(five_deals())
  review(tab)
  tab.store(:unsent, "pipeline", json.encode(five_deals_and_quotas()))
  review(tab)
  tab
}

// Q1 is forecast at $71,000 against quotas of $120,000, and there's one snapshot of that.
pub fn open_five_reviewed() -> BrowserTab {
  tab = open_pipeline(five_deals_and_quotas())
  for control in ["Save snapshot", "Save"] { tab.click(control) }
  tab
}

pub fn board_forecast(tab: BrowserTab) -> Text { tab.texts(css(".stats dd"))[0] }

// Each person's gap on Quotas, and then the team's.
pub fn gaps(tab: BrowserTab) -> List<Text> { tab.texts(css("tbody .gap")) }

pub fn lane(tab: BrowserTab, stage: Str) -> List<Text> {
  tab.texts(css(".stage-{stage} .deal-name"))
}

pub fn drag_to(tab: BrowserTab, name: Str, stage: Str) {
  tab.drag("Move {name}", css(".stage-{stage} ul"))
}

pub fn enter_odds(tab: BrowserTab, stage: Str, odds: Str) {
  tab.type("Odds for {stage}", odds)
  tab.press("enter")
}

pub fn edit_deal(tab: BrowserTab, name: Str, field: Str, text: Str) {
  tab.click("Edit {name}")
  tab.type(field, text)
  tab.click("Save")
}

pub fn add_deal(tab: BrowserTab, name: Str, amount: Str, owner: Str) {
  tab.click("Add deal")
  tab.type("Salesperson", owner)
  tab.type("Name", name)
  tab.type("Amount in dollars", amount)
  tab.click("Save")
}

pub fn edit_quota(tab: BrowserTab, owner: Str, amount: Str) {
  tab.click("Edit {owner}'s quota")
  tab.type("Amount in dollars", amount)
  tab.click("Save")
}

pub fn add_quota(tab: BrowserTab, owner: Str, amount: Str) {
  tab.click("Set a quota")
  tab.type("Salesperson", owner)
  tab.type("Amount in dollars", amount)
  tab.click("Save")
}

pub fn rename(tab: BrowserTab, from: Str, to: Str) {
  tab.click("Rename {from}")
  tab.type("Name", to)
  tab.click("Save")
}

// Those on offer under "Whose deals", after the whole team.
pub fn on_offer(tab: BrowserTab) -> List<Text> {
  tab.texts(css("[aria-label='Whose deals'] option"))[1..]
}

pub fn rows(tab: BrowserTab) -> List<Text> { tab.texts(css("tbody tr")) }

// Saves a snapshot, and then lets a day go by.
pub fn review(tab: BrowserTab, note: Str = "") {
  tab.click("Save snapshot")
  tab.type("Note (optional)", note)
  tab.click("Save")
  wait(24h)
}

pub fn choose_file(tab: BrowserTab, extension: Str, contents: [u8]) {
  tab.add_file("chosen{extension}", "text/plain", contents)
  tab.type(css("input[accept='{extension}']"), "chosen{extension}")
}

pub fn import_sheet(tab: BrowserTab, text: [u8]) {
  tab.click("Your data")
  choose_file(tab, ".csv", text)
}
