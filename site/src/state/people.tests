import json
import test_tabs { BrowserTab, css }
import ../rules/examples { renamed, two_quarters_of_quotas }
import ../views/team { choose_file, edit_deal, on_offer, open_pipeline, review, rows }

with test_tabs

// There's a snapshot that has Bo, who's chosen. Then another tab renames Bo to Abe.
fn open_renamed() -> BrowserTab {
  tab = open_pipeline(two_quarters_of_quotas())
  review(tab)
  tab.type("Whose deals", "Bo")
  tab.store(:unsent, "pipeline", json.encode(renamed(two_quarters_of_quotas(), "Bo", "Abe")))
  tab
}

test "someone who's renamed stays chosen, and their past figures follow them" {
  tab = open_renamed()
  expect on_offer(tab) == ["Abe", "Ana"] and tab.value("Whose deals") == "Abe"
  edit_deal(tab, "Dock", "Stage", "Qualified")
  expect tab.texts(css(".stats dd"))[..2] == ["$2,500.00", "+$1,500.00"]
  tab.click("Reviews")
  expect rows(tab) == ["Mar 1, 2027, 9:00 AM $1,000.00 $19,000.00 short"]
  expect tab.texts(css(".chart .column")) == ["$1,000.00 Mar 1", "$2,500.00 Now"]
  for control in ["Changes", "Copy as text"] { tab.click(control) }
  expect tab.copied() == """
    Abe's Q1 2027 forecast rose by $1,500.00 to $2,500.00.

    Mar 1: $1,000.00
    Advanced: +$1,500.00
      Dock: +$1,500.00 (Lead 10% → Qualified 25%)
    Now: $2,500.00

    Against quota
    Mar 1: $19,000.00 short
      Abe: forecast +$1,500.00, quota $20,000 (unchanged), effect +$1,500.00
    Now: $17,500.00 short
    """
}

test "an open tab keeps its names when the saved deals become unreadable" {
  tab = open_renamed()
  tab.store(:unsent, "pipeline", "damaged")
  expect on_offer(tab) == ["Abe", "Ana"] and tab.value("Whose deals") == "Abe"
}

test "a page that opens on unreadable deals has the last snapshot's names, and so has its backup" {
  set_time_limit(120s)
  tab = open_renamed()
  review(tab)
  tab.store(:unsent, "pipeline", "damaged")
  tab.reload()
  expect on_offer(tab) == ["Abe", "Ana"]
  for control in ["Your data", "Download a backup"] { tab.click(control) }
  choose_file(tab, ".json", tab.downloads()[0].body)
  for control in ["Restore 0 deals and 2 snapshots", "Replace everything"] { tab.click(control) }
  expect on_offer(tab) == ["Abe", "Ana"]
}
