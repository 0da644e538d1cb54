import json
import test_tabs { BrowserTab, css, open_tab }
import ../rules/examples { q1, renamed, two_quarters_of_quotas, with_quotas }
import ../testing/readings { dialog_alerts, gaps, on_offer, rows, salespeople }
import ../testing/setup { open_board, store_board, store_text, stored_json }
import ../testing/steps {
  add_deal, add_quota, backed_up, drag_to, edit_quota, empty_board, exported, import_rows, rename,
  restore_file, review,
}

with test_tabs

test "a new name goes on every deal and quota, as one step for Undo" {
  set_time_limit(120s)
  tab = open_board(two_quarters_of_quotas(), screen: "Quotas")
  before = stored_json(tab)
  rename(tab, "Bo", "  Abe Stone ")
  expect tab.is_focused("Rename Abe Stone")
  expect salespeople(tab) == ["Abe Stone", "Ana"]
  expect gaps(tab) == ["$19,000.00 short", "$30,000.00 short", "$49,000.00 short"]
  tab.type("Quarter", "Q2 2027")
  expect salespeople(tab) == ["Abe Stone"] and gaps(tab) == ["$25,000.00 short", "$25,000.00 short"]
  expect exported(tab).lines()[3..] == [
    "Dock,Abe Stone,Lead,10000.00,2027-03-20,Dock",
    "Elm,Abe Stone,Lost,50000.00,2027-03-10,Elm",
    "Fir,Abe Stone,Negotiation,20000.00,2027-04-05,Fir",
  ]
  tab.click("Board")
  expect on_offer(tab) == ["Abe Stone", "Ana"]

  tab.click("Undo")
  expect stored_json(tab) == before and on_offer(tab) == ["Ana", "Bo"]
  tab.click("Redo")
  tab.reload()
  expect on_offer(tab) == ["Abe Stone", "Ana"]
}

test "a blank name or another's is refused, and new capitals are kept" {
  set_time_limit(120s)
  tab = open_board(two_quarters_of_quotas(), screen: "Quotas")
  before = stored_json(tab)
  for (typed, reason) in [
    (" ", "Give the salesperson a name."),
    ("bo", "Another salesperson is called Bo."),
  ] {
    rename(tab, "Ana", typed)
    expect dialog_alerts(tab) == [reason]
    tab.click("Cancel")
  }

  for typed in ["Ana", " Ana "] { rename(tab, "Ana", typed) }
  expect stored_json(tab) == before and tab.is_disabled("Undo")
  rename(tab, "Ana", "ANA")
  tab.click("Board")
  add_deal(tab, "Gum", "10k", "ana")
  tab.click("Quotas")
  expect salespeople(tab) == ["ANA", "Bo"] and gaps(tab)[0] == "$29,000.00 short"
}

test "the name of someone who's only in a snapshot is refused too" {
  tab = open_board(two_quarters_of_quotas(), screen: "Quotas")
  add_quota(tab, "Cy", "15k")
  review(tab)
  edit_quota(tab, "Cy", "")
  rename(tab, "Bo", "CY")
  expect tab.is_visible("Another salesperson is called Cy.")
}

test "someone who's renamed on Forecast stays chosen, through Undo too" {
  tab = open_board(two_quarters_of_quotas())
  tab.type("Whose deals", "Bo")
  tab.click("Forecast")
  rename(tab, "Bo", "Abe")
  tab.click("Board")
  expect tab.value("Whose deals") == "Abe" and tab.texts(css(".deal-name")) == ["Dock", "Elm"]
  expect tab.texts(css(".stats dd"))
    == ["$1,000.00", "$0.00", "$10,000.00", "$20,000.00", "$19,000.00 short"]
  tab.click("Undo")
  expect tab.value("Whose deals") == "Bo" and on_offer(tab) == ["Ana", "Bo"]
}

test "the old name is free for a new salesperson" {
  tab = open_board(two_quarters_of_quotas(), screen: "Quotas")
  rename(tab, "Bo", "Abe")
  import_rows(tab, "Gum,bo,Qualified,8000,2027-03-25")
  expect salespeople(tab) == ["Abe", "Ana", "bo"] and rows(tab)[2] == "bo No quota $0.00 $2,000.00"
  expect gaps(tab) == ["$19,000.00 short", "$30,000.00 short", "$47,000.00 short"]
}

test "new names are put in order, and later edits leave their quotas alone" {
  set_time_limit(120s)
  tab = open_board(two_quarters_of_quotas(), screen: "Quotas")
  rename(tab, "Ana", "de Vries")
  rename(tab, "Bo", "Zoe")
  tab.click("Forecast")
  expect salespeople(tab) == ["de Vries", "Zoe"]
  tab.click("Board")
  expect on_offer(tab) == ["de Vries", "Zoe"]
  drag_to(tab, "Dock", "qualified")
  tab.type("Odds for Proposal", "60")
  tab.press("enter")
  tab.click("Quotas")
  expect rows(tab)[..2] == [
    "de Vries $100,000.00 $30,000.00 30% $78,000.00 $22,000.00 short 1.1×",
    "Zoe $20,000.00 $0.00 0% $2,500.00 $17,500.00 short 0.5×",
  ]
}

test "someone with only a quota is renamed, and a backup keeps that" {
  set_time_limit(120s)
  tab = open_board(two_quarters_of_quotas(), screen: "Quotas")
  add_quota(tab, "Cy", "15k")
  snapshots = each("0 snapshots", "1 snapshot")
  if snapshots == "1 snapshot" { review(tab) }
  rename(tab, "Cy", "Cyrus")
  backup = backed_up(tab)
  empty_board(tab)
  restore_file(tab, backup, "5 deals, 4 quotas and {snapshots}")
  expect salespeople(tab)[2] == "Cyrus"
    and gaps(tab)[2..] == ["$15,000.00 short", "$64,000.00 short"]
  tab.click("Board")
  expect on_offer(tab) == ["Ana", "Bo", "Cyrus"]
}

// This happens in another tab.
fn rename_bo_to_abe(tab: BrowserTab, is_heard: Bool) {
  store_board(tab, renamed(two_quarters_of_quotas(), "Bo", "Abe"), is_heard: is_heard)
}

test "a form that's open while another tab renames its salesperson goes on being about them" {
  set_time_limit(120s)
  tab = open_board(two_quarters_of_quotas())
  tab.type("Whose deals", "Bo")
  (screen, button, name, gap) = each(
    ("Board", "Edit Dock", "Dock", "$17,000.00 short"),
    ("Board", "Add deal", "Gum", "$16,000.00 short"),
    ("Quotas", "Edit Bo's quota", "", "$29,000.00 short"),
  )
  for control in [screen, button] { tab.click(control) }
  if name != "" { tab.type("Name", name) }
  tab.type("Amount in dollars", "30k")
  rename_bo_to_abe(tab, each(true, false))
  for control in ["Save", "Quotas"] { tab.click(control) }
  expect salespeople(tab) == ["Abe", "Ana"] and gaps(tab)[0] == gap
}

test "when two tabs rename one person, the later name stays, unless it wasn't edited" {
  set_time_limit(120s)
  tab = open_board(two_quarters_of_quotas(), screen: "Quotas")
  (typed, kept) = each(("Al", "Al"), ("Bo", "Abe"))
  other = open_tab("/?screen=forecast")
  tab.click("Rename Bo")
  rename(other, "Bo", "Abe")
  tab.type("Name", typed)
  tab.click("Save")
  expect [tab, other].all(shown => salespeople(shown) == [kept, "Ana"])
}

test "a name that another tab has just given out is refused, even if this one hasn't heard" {
  tab = open_board(two_quarters_of_quotas(), screen: "Quotas")
  with_cy = json.encode(with_quotas(two_quarters_of_quotas(), q1, [("Cy", 1)]))
  store_text(tab, with_cy, is_heard: false)
  rename(tab, "Bo", "Cy")
  expect tab.is_visible("Another salesperson is called Cy.")
  expect stored_json(tab) == with_cy
}

test "a name with nothing visible is refused as blank" {
  tab = open_board(two_quarters_of_quotas(), screen: "Quotas")
  rename(tab, "Ana", "\u{200b}")
  expect dialog_alerts(tab) == ["Give the salesperson a name."]
}
