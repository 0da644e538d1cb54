// What the page does when its saved deals can't be read.
import json
import test_tabs { BrowserTab, css, open_tab, role, wait }
import ../rules/examples { day, five_deals, five_deals_and_quotas }
import ../rules/pipeline { Pipeline }
import ../rules/snapshot { Snapshot }
import ../testing/every_edit { Edit, make_edit, open_for_any_edit }
import ../testing/readings { board_forecast, forecasts, lane }
import ../testing/setup {
  damage_deals, is_still_damaged, open_board, open_reviewed, store_board, store_text, stored_board,
}
import ../testing/steps {
  add_deal, backed_up, drag_to, empty_board, exported, open_backup, save_snapshot,
}
import ./workspace { Backup }

with test_tabs

const warning = "Your saved deals couldn't be read."
const refusal = "That can't be done while your saved deals are unreadable."

fn damage_and_reload(tab: BrowserTab) {
  damage_deals(tab)
  tab.reload()
}

fn expect_refusal(tab: BrowserTab) {
  expect is_still_damaged(tab)
  expect tab.has_text(css("body"), refusal)
  expect tab.has_text(css("main .alert"), warning)

  // Nothing else speaks as if it had been done.
  expect tab.count(css("[data-kind]:not([data-kind=error])")) == 0
}

test "saved data that can't be read is reported, and isn't replaced by the sample" {
  tab = open_board(five_deals())
  damage_deals(tab)
  tab.store_file("snapshots/first", "damaged".bytes)
  tab.reload()
  expect tab.has_text(css(".alert"), "Your saved deals couldn't be read.")
  expect tab.has_text(css(".alert"), "1 saved snapshot couldn't be read.")
  expect is_still_damaged(tab)
}

test "an edit doesn't hide that the saved deals are unreadable" {
  tab = open_reviewed(five_deals())
  damage_and_reload(tab)
  make_edit(tab, :spreadsheet)
  tab.reload()
  expect tab.has_text(css("main .alert"), warning)
  expect tab.is_visible("There are no figures to show")
  tab.click("Download the unreadable text")
  expect tab.downloads()[0].text() == "damaged"

  empty_board(tab)
  expect not tab.has_text(css("main"), warning)
  add_deal(tab, "Forge", "1k", "Bo")
  expect lane(tab, "lead") == ["Forge"]
}

test "every kind of edit is refused, even if the tab hasn't heard that the deals are unreadable" {
  set_time_limit(120s)
  tab = open_for_any_edit()
  damage_deals(tab, is_heard: false)
  make_edit(tab, each(Edit.all))
  expect_refusal(tab)
}

test "copying quotas is refused while the saved deals are unreadable" {
  tab = open_board(five_deals_and_quotas(), screen: "Quotas")
  tab.type("Quarter", "Q2 2027")
  damage_deals(tab, is_heard: false)
  tab.click("Copy from the quarter before")
  expect tab.count(css("[data-kind]:not([data-kind=error])")) == 0
  expect tab.is_visible(refusal) and is_still_damaged(tab)
}

test "an import is the only edit on offer, and is refused, if the page opens on unreadable deals" {
  set_time_limit(120s)
  tab = open_reviewed(five_deals())
  damage_and_reload(tab)
  for name in ["Board", "Forecast", "Quotas"] {
    tab.click(role(:link, name))
    expect tab.texts(css("main :is(button, input, select)")) == ["Download the unreadable text"]
  }

  make_edit(tab, :spreadsheet)
  expect_refusal(tab)
}

test "no snapshot is saved while the deals are unreadable" {
  tab = open_reviewed(five_deals())
  wait(1m)  // The notice of the first snapshot goes.
  tab.click("Reviews")
  damage_deals(tab, is_heard: false)
  if each(true, false) { tab.reload() }
  save_snapshot(tab)
  expect tab.count(css("tbody tr")) == 1
  expect_refusal(tab)
}

test "neither Undo on an empty board nor an edit that had no room replaces unreadable deals" {
  set_time_limit(120s)
  tab = open_board(Pipeline())
  tab.set_storage_full(each(false, true))
  add_deal(tab, "Birch", "1k", "Bo")
  last = each(Edit.undo, :odds)
  if last == :undo { make_edit(tab, :deletion) }
  tab.set_storage_full(false)
  damage_deals(tab, is_heard: false)
  make_edit(tab, last)
  expect is_still_damaged(tab)
}

test "the unreadable text is downloaded exactly as it's stored" {
  tab = open_board(five_deals())
  for at, text in ["", " \u{feff}Zoë\r\n\u{0}\n", `{"deals":[{"id":"a\n`, "null"] {
    store_text(tab, text)
    tab.click("Download the unreadable text")
    expect tab.downloads()[at].body == text.bytes
  }
}

test "a restore, the sample or emptying the board ends the refusals, but only after a yes" {
  tab = open_board(five_deals())
  backup = backed_up(tab)
  damage_deals(tab)
  open_backup(tab, backup)
  (button, yes) = each(
    ("Restore 5 deals and 0 snapshots", "Replace everything"),
    ("Load the sample", "Replace everything"),
    ("Empty the board", "Erase everything"),
  )
  for control in [button, "Cancel"] { tab.click(control) }
  expect is_still_damaged(tab)
  for control in [button, yes] { tab.click(control) }
  make_edit(tab, :odds)
  expect tab.value("Odds for Lead") == "15" and not tab.has_text(css("main"), warning)
}

test "a page that opens on unreadable deals gives no figures for them, and still has the snapshots" {
  set_time_limit(120s)
  tab = open_reviewed(five_deals_and_quotas())
  drag_to(tab, "Acme", "won")
  wait(1m)
  save_snapshot(tab)
  damage_and_reload(tab)
  for name in ["Board", "Forecast", "Quotas"] {
    tab.click(role(:link, name))
    expect tab.has_text(css("main .alert"), warning)
    expect not tab.screen().chars.any(char => char.is_digit())
  }

  tab.click(role(:link, "Reviews"))
  expect forecasts(tab) == ["$71,000.00 Mar 1", "$111,000.00 Mar 1"]
  tab.click(role(:link, "Changes"))
  expect not tab.has_text(css("main"), "Now")
  expect ["from", "to"].map(end => tab.texts(css("[aria-label='Compare {end}'] option")))
    == [["Mar 1, 2027, 9:00 AM"], ["Mar 1, 2027, 9:01 AM"]]
  tab.click("Copy as text")
  expect tab.copied()?.starts_with("The Q1 2027 forecast rose by $40,000.00 to $111,000.00.")
    == true

  for control in ["Your data", "Export CSV"] { tab.click(control) }
  expect tab.has_text(
    css("dialog .alert"),
    "Nothing was exported. Your saved deals couldn't be read.",
  )
  expect tab.downloads().is_empty()
}

test "with unreadable deals, one snapshot has nothing to be compared with" {
  tab = open_reviewed(five_deals_and_quotas())
  damage_and_reload(tab)
  tab.click(role(:link, "Changes"))
  expect tab.is_visible("There's nothing to compare yet") and not tab.screen().contains("$")
}

test "no dialog counts the deals that the page couldn't read" {
  tab = open_reviewed(five_deals_and_quotas())
  damage_and_reload(tab)
  tab.click("Save snapshot")
  expect tab.has_text(css("dialog"), "It keeps the whole team's deals, the odds")
  for control in ["Cancel", "Your data", "Empty the board"] { tab.click(control) }
  expect tab.is_visible(
    "This erases 1 snapshot, and can't be undone. It also erases the deals that couldn't be read."
  )
}

test "a tab that had read the deals before they were damaged still shows and exports them" {
  (board, forecast) = each((five_deals_and_quotas(), "$71,000.00"), (Pipeline(), "$0.00"))
  tab = open_reviewed(board)
  damage_deals(tab)
  expect tab.has_text(css("main .alert"), warning) and board_forecast(tab) == forecast
  tab.click("Reviews")
  expect forecasts(tab) == ["{forecast} Mar 1", "{forecast} Now"]
  expect exported(tab).lines().size == 1 + board.deals.size
}

test "with unreadable deals, the screens follow another tab that deletes snapshots or mends the deals" {
  set_time_limit(120s)
  tab = open_board(five_deals_and_quotas())
  for nth in 1..=3 {
    snapshot = Snapshot("{nth}", day("2027-02-0{nth}").start_of_day(), "", stored_board(tab))
    tab.store_file("snapshots/{nth}", json.encode(snapshot).bytes)
  }

  damage_and_reload(tab)
  tab.click(role(:link, "Changes"))
  chart = open_tab("/?screen=reviews")
  expect tab.texts(css(".step.total")) == ["Feb 2 $71,000.00", "Feb 3 $71,000.00"]
  tab.type("Compare from", "Feb 1, 2027, 12:00 AM")
  expect tab.texts(css(".step.total")) == ["Feb 1 $71,000.00", "Feb 3 $71,000.00"]
  chart.click("Delete Feb 3, 2027, 12:00 AM")
  chart.click("Delete")
  expect tab.texts(css(".step.total")) == ["Feb 1 $71,000.00", "Feb 2 $71,000.00"]
  chart.click("Delete Feb 2, 2027, 12:00 AM")
  chart.click("Delete")
  expect tab.is_visible("There's nothing to compare yet")
  expect forecasts(chart) == ["$71,000.00 Feb 1"]
  store_board(tab, five_deals_and_quotas())
  expect tab.texts(css(".step.total")) == ["Feb 1 $71,000.00", "Now $71,000.00"]
}

test "once its deals are damaged, a tab doesn't call a quarter empty, and still counts and backs them up" {
  tab = open_reviewed(five_deals_and_quotas())
  tab.type("Quarter", "Q3 2027")
  expect tab.has_text(css("main"), "There are no deals here yet.")
  damage_deals(tab)
  expect not tab.has_text(css("main"), "There are no deals here yet.")
  expect tab.has_text(css("main .alert"), warning)

  for control in ["Your data", "Empty the board"] { tab.click(control) }
  expect tab.is_visible(
    "This erases 5 deals, 2 quotas and 1 snapshot, and can't be undone. "
      + "It also erases the deals that couldn't be read."
  )
  for control in ["Cancel", "Close"] { tab.click(control) }
  expect json.decode<Backup>(backed_up(tab)).pipeline == five_deals_and_quotas()
}

test "once its deals are damaged, a tab doesn't say that nobody has a quota" {
  tab = open_board(five_deals_and_quotas(), screen: "Quotas")
  tab.type("Quarter", "Q3 2027")
  expect tab.has_text(css("main"), "Nobody has a quota")
  damage_deals(tab)
  expect tab.is_visible("Quotas for Q3 2027")
    and not tab.has_text(css("main"), "Nobody has a quota")
  tab.reload()
  expect tab.is_visible("There are no figures to show")
}
