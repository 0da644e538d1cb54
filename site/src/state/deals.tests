import test_tabs { BrowserTab, css, open_tab, role, wait }
import ../rules/examples { day, five_deals, five_deals_and_quotas }
import ../rules/snapshot { Snapshot }
import ../rules/stage { Stage }
import ../testing/readings { board_forecast, forecasts, lane }
import ../testing/setup {
  damage_deals, is_still_damaged, open_board, open_reviewed, store_board, store_text, stored_board,
  stored_json,
}
import ../testing/steps {
  add_deal, add_quota, backed_up, drag_to, edit_deal, empty_board, enter_odds, exported,
  import_rows, open_backup, rename, save_snapshot,
}
import ./screen { Screen }
import ./workspace { Backup }

with test_tabs

type Edit = undo | redo | form | addition | move | odds | deletion | spreadsheet | quota | name

fn make_edit(tab: BrowserTab, kind: Edit) {
  match kind {
    :undo => tab.press("ctrl+z")
    :redo => tab.press("ctrl+shift+z")
    :form => edit_deal(tab, "Birch", "Amount in dollars", "1")
    :addition => add_deal(tab, "Pier", "1k", "Bo")
    :move => {
      tab.press_in("Move Dock", "space")
      for key in ["right", "space"] { tab.press(key) }
    }
    :odds => enter_odds(tab, "Lead", "15")
    :deletion => for control in ["Edit Birch", "Delete"] { tab.click(control) }
    :spreadsheet => import_rows(tab, "A,Bo,Won,1,2027-03-02")
    :quota => {
      tab.click("Quotas")
      add_quota(tab, "Bo", "1k")
    }
    :name => {
      tab.click("Forecast")
      rename(tab, "Bo", "Abe")
    }
  }
}

test "no kind of edit erases another tab's work that this one hasn't heard of" {
  set_time_limit(120s)
  tab = open_board(five_deals())
  for amount in ["1k", "2k"] { edit_deal(tab, "Dock", "Amount in dollars", amount) }
  tab.click("Undo")
  saved = stored_json(tab)
  store_text(tab, saved.replace("Acme", "Forge"), is_heard: false)
  make_edit(tab, each(Edit.all))
  expect stored_json(tab).contains("Forge")
}

const warning = "Your saved deals couldn't be read."

test "an edit doesn't hide that the saved deals are unreadable" {
  tab = open_reviewed(five_deals())
  damage_deals(tab)
  tab.reload()
  make_edit(tab, :spreadsheet)
  tab.reload()
  expect tab.has_text(css("main .alert"), warning)
  expect not tab.has_text(css("main"), "There are no deals here yet.")
  tab.click("Download the unreadable text")
  expect tab.downloads()[0].text() == "damaged"

  empty_board(tab)
  expect not tab.has_text(css("main"), warning)
  add_deal(tab, "Forge", "1k", "Bo")
  expect lane(tab, "lead") == ["Forge"]
}

fn expect_refusal(tab: BrowserTab) {
  expect is_still_damaged(tab)
  expect tab.has_text(css("body"), "That can't be done while your saved deals are unreadable.")
  expect tab.has_text(css("main .alert"), warning)

  // Nothing else speaks as if it had been done.
  expect tab.count(css("[data-kind]:not([data-kind=error])")) == 0
}

test "every kind of edit is refused, even if the tab hasn't heard that the deals are unreadable" {
  set_time_limit(120s)
  tab = open_board(five_deals())
  for amount in ["1k", "2k"] { edit_deal(tab, "Dock", "Amount in dollars", amount) }
  tab.click("Undo")
  damage_deals(tab, is_heard: false)
  make_edit(tab, each(Edit.all))
  expect_refusal(tab)
}

test "an import is the only edit on offer, and is refused, if the page opens on unreadable deals" {
  set_time_limit(120s)
  tab = open_reviewed(five_deals())
  damage_deals(tab)
  tab.reload()
  for name in ["Board", "Forecast", "Quotas"] {
    tab.click(role(:link, name))
    expect tab.texts(css("main :is(button, input, select)")) == ["Download the unreadable text"]
  }

  make_edit(tab, :spreadsheet)
  expect_refusal(tab)
}

test "no snapshot is saved while the deals are unreadable" {
  tab = open_reviewed(five_deals())
  wait(1m)  // The notice of the first snapshot goes.
  tab.click("Reviews")
  damage_deals(tab, is_heard: false)
  if each(true, false) { tab.reload() }
  save_snapshot(tab)
  expect tab.count(css("tbody tr")) == 1
  expect_refusal(tab)
}

test "neither Undo on an empty board nor an edit that had no room replaces unreadable deals" {
  set_time_limit(120s)
  tab = open_board(Pipeline())
  tab.set_storage_full(each(false, true))
  add_deal(tab, "Birch", "1k", "Bo")
  last = each(Edit.undo, :odds)
  if last == :undo { make_edit(tab, :deletion) }
  tab.set_storage_full(false)
  damage_deals(tab, is_heard: false)
  make_edit(tab, last)
  expect is_still_damaged(tab)
}

test "the unreadable text is downloaded exactly as it's stored" {
  tab = open_board(five_deals())
  for at, text in ["", " \u{feff}Zoë\r\n\u{0}\n", `{"deals":[{"id":"a\n`, "null"] {
    store_text(tab, text)
    tab.click("Download the unreadable text")
    expect tab.downloads()[at].body == text.bytes
  }
}

test "a restore, the sample or emptying the board ends the refusals, but only after a yes" {
  tab = open_board(five_deals())
  backup = backed_up(tab)
  damage_deals(tab)
  open_backup(tab, backup)
  (button, yes) = each(
    ("Restore 5 deals and 0 snapshots", "Replace everything"),
    ("Load the sample", "Replace everything"),
    ("Empty the board", "Erase everything"),
  )
  for control in [button, "Cancel"] { tab.click(control) }
  expect is_still_damaged(tab)
  for control in [button, yes] { tab.click(control) }
  make_edit(tab, :odds)
  expect tab.value("Odds for Lead") == "15" and not tab.has_text(css("main"), warning)
}

const unsaved = "Your changes couldn't be saved on this device. "
  + "A reload would lose your edits. A backup keeps them, so download one under Your data."

const until_reload = "{unsaved} This tab can't save again until it's reloaded."

fn notices(tab: BrowserTab) -> List<Text> { tab.texts(css("main .alert")) }

fn dismiss_all(tab: BrowserTab) {
  while tab.count(role(:button, "Dismiss")) > 0 { tab.click("Dismiss") }
}

test "every screen says that edits are unsaved until they're saved, and a backup has them" {
  set_time_limit(120s)
  tab = open_reviewed(five_deals_and_quotas())
  wait(1m)
  tab.set_storage_full(true)
  drag_to(tab, "Dock", "qualified")
  dismiss_all(tab)
  drag_to(tab, "Acme", "won")
  expect board_forecast(tab) == "$112,500.00"
  for shown in Screen.all.reversed() {
    tab.click(role(:link, shown.label))
    expect notices(tab) == [unsaved] and tab.count(css("main .alert button")) == 0
  }

  kept = json.decode<Backup>(backed_up(tab)).pipeline
  expect kept.find("Dock")?.stage == Stage.qualified and kept.find("Acme")?.stage == Stage.won

  tab.set_storage_full(false)
  enter_odds(tab, "Qualified", "30")
  expect notices(tab).is_empty()
  tab.reload()
  expect board_forecast(tab) == "$113,000.00"
}

test "a tab that can't save until it's reloaded says so" {
  set_time_limit(120s)
  tab = open_reviewed(five_deals_and_quotas())
  tab.set_storage_full(true)
  drag_to(tab, "Dock", "qualified")
  tab.set_storage_full(false)
  other = open_tab("/")
  enter_odds(other, "Proposal", "60")
  drag_to(tab, "Acme", "won")
  expect notices(tab) == [until_reload] and notices(other).is_empty()
  tab.reload()
  expect notices(tab).is_empty() and board_forecast(tab) == "$79,000.00"
}

test "every kind of edit that there's no room for brings the notice" {
  set_time_limit(120s)
  tab = open_board(five_deals())
  for amount in ["1k", "2k"] { edit_deal(tab, "Dock", "Amount in dollars", amount) }
  tab.click("Undo")
  expect notices(tab).is_empty()
  tab.set_storage_full(true)
  make_edit(tab, each(Edit.all))
  expect notices(tab) == [unsaved]
}

type Event = odds(has_room: Bool) | undo(has_room: Bool) | other_tab(is_heard: Bool) | reload
type Events = List<Event> where it.size <= 8

// This tab edits Lead's odds, and the other edits Proposal's.
test "whatever happens, the notice is there just while something's unsaved, and is true" (
  events: Events,
) {
  set_time_limit(120s)
  tab = open_tab("/")
  store_board(tab, five_deals_and_quotas())
  var needs_reload = false
  for at, event in events {
    was_saved = notices(tab).is_empty()
    match event {
      :odds(has_room) => {
        tab.set_storage_full(not has_room)
        enter_odds(tab, "Lead", "{20 + at}")
        expect (stored_board(tab).odds.lead == 20 + at) == (has_room and not needs_reload)
      }
      :undo(has_room) => {
        tab.set_storage_full(not has_room)
        if tab.is_enabled("Undo") { tab.click("Undo") }

        // Once every unsaved edit is undone, the tab catches up with the other.
        if tab.value("Odds for Lead") == "{stored_board(tab).odds.lead}" { needs_reload = false }
      }
      :other_tab(is_heard) => {
        var board = stored_board(tab)
        board.set_odds(:proposal, 60 + at)
        tab.set_storage_full(false)
        store_board(tab, board, is_heard: is_heard)
        needs_reload = not was_saved

        // A tab that hasn't heard finds out at its next edit.
        if not is_heard { enter_odds(tab, "Lead", "{20 + at}") }
      }
      :reload => {
        tab.reload()
        needs_reload = false
      }
    }

    dismiss_all(tab)
    if needs_reload {
      expect notices(tab) == [until_reload]
    } else if tab.value("Odds for Lead") == "{stored_board(tab).odds.lead}" {
      expect notices(tab).is_empty()
      expect tab.value("Odds for Proposal") == "{stored_board(tab).odds.proposal}"
    } else {
      expect notices(tab) == [unsaved]
    }
  }
}

test "the notice stays in sight when the board is scrolled" {
  set_time_limit(120s)
  tab = open_board(five_deals())
  tab.resize(each(390, 1280), 500)
  tab.set_storage_full(true)
  make_edit(tab, :odds)
  tab.scroll_by(css(".stage-lead ul"), 0.0, 2000.0)
  wait(1s)
  (bar, notice) = (tab.bounding_box(css(".shell > header")), tab.bounding_box(css(".unsaved")))
  expect tab.bounding_box(css("h1")).y < 0.0 and notice.y >= bar.y + bar.height
}

// A test has only one version of the page, so a full storage stands in for the slot's refusal.
test "a failed save over a later version's fields calls for a reload, and over an older one's doesn't" {
  tab = open_board(five_deals())
  saved = stored_json(tab)
  (quotas, notice) = each((`,"quotas":[],"later":1`, until_reload), ("", unsaved))
  expect saved.contains(`,"quotas":[]`)
  store_text(tab, saved.replace(`,"quotas":[]`, quotas))
  tab.set_storage_full(true)
  make_edit(tab, :odds)
  expect notices(tab) == [notice]
}

test "a tab whose unsaved edits are all taken back catches up, and can save again" {
  tab = open_board(five_deals())
  tab.set_storage_full(true)
  make_edit(tab, :odds)
  tab.set_storage_full(false)
  enter_odds(open_tab("/"), "Proposal", "60")
  expect notices(tab) == [until_reload]
  if each(true, false) { tab.click("Undo") } else { enter_odds(tab, "Lead", "10") }
  expect notices(tab).is_empty() and tab.value("Odds for Proposal") == "60"
  expect tab.is_disabled("Undo") and tab.is_disabled("Redo")
  make_edit(tab, :odds)
  expect stored_board(tab).odds.lead == 15
}

fn damage_and_reload(tab: BrowserTab) {
  damage_deals(tab)
  tab.reload()
}

test "a page that opens on unreadable deals gives no figures for them, and still has the snapshots" {
  set_time_limit(120s)
  tab = open_reviewed(five_deals_and_quotas())
  drag_to(tab, "Acme", "won")
  wait(1m)
  save_snapshot(tab)
  damage_and_reload(tab)
  for name in ["Board", "Forecast", "Quotas"] {
    tab.click(role(:link, name))
    expect tab.has_text(css("main .alert"), warning)
    expect not tab.screen().chars.any(char => char.is_digit())
  }

  tab.click(role(:link, "Reviews"))
  expect forecasts(tab) == ["$71,000.00 Mar 1", "$111,000.00 Mar 1"]
  tab.click(role(:link, "Changes"))
  expect not tab.has_text(css("main"), "Now")
  expect ["from", "to"].map(end => tab.texts(css("[aria-label='Compare {end}'] option")))
    == [["Mar 1, 2027, 9:00 AM"], ["Mar 1, 2027, 9:01 AM"]]
  tab.click("Copy as text")
  expect tab.copied()?.starts_with("The Q1 2027 forecast rose by $40,000.00 to $111,000.00.")
    == true

  for control in ["Your data", "Export CSV"] { tab.click(control) }
  expect tab.has_text(
    css("dialog .alert"),
    "Nothing was exported. Your saved deals couldn't be read.",
  )
  expect tab.downloads().is_empty()
}

test "with unreadable deals, one snapshot has nothing to be compared with" {
  tab = open_reviewed(five_deals_and_quotas())
  damage_and_reload(tab)
  tab.click(role(:link, "Changes"))
  expect tab.is_visible("There's nothing to compare yet") and not tab.screen().contains("$")
}

test "no dialog counts the deals that the page couldn't read" {
  tab = open_reviewed(five_deals_and_quotas())
  damage_and_reload(tab)
  tab.click("Save snapshot")
  expect tab.has_text(css("dialog"), "It keeps the whole team's deals, the odds")
  for control in ["Cancel", "Your data", "Empty the board"] { tab.click(control) }
  expect tab.is_visible(
    "This erases 1 snapshot, and can't be undone. It also erases the deals that couldn't be read."
  )
}

test "a tab that had read the deals before they were damaged still shows and exports them" {
  (board, forecast) = each((five_deals_and_quotas(), "$71,000.00"), (Pipeline(), "$0.00"))
  tab = open_reviewed(board)
  damage_deals(tab)
  expect tab.has_text(css("main .alert"), warning) and board_forecast(tab) == forecast
  tab.click("Reviews")
  expect forecasts(tab) == ["{forecast} Mar 1", "{forecast} Now"]
  expect exported(tab).lines().size == 1 + board.deals.size
}

test "with unreadable deals, the screens follow another tab that deletes snapshots or mends the deals" {
  set_time_limit(120s)
  tab = open_board(five_deals_and_quotas())
  for nth in 1..=3 {
    snapshot = Snapshot("{nth}", day("2027-02-0{nth}").start_of_day(), "", stored_board(tab))
    tab.store_file("snapshots/{nth}", json.encode(snapshot).bytes)
  }

  damage_and_reload(tab)
  tab.click(role(:link, "Changes"))
  chart = open_tab("/?screen=reviews")
  expect tab.texts(css(".step.total")) == ["Feb 2 $71,000.00", "Feb 3 $71,000.00"]
  tab.type("Compare from", "Feb 1, 2027, 12:00 AM")
  expect tab.texts(css(".step.total")) == ["Feb 1 $71,000.00", "Feb 3 $71,000.00"]
  chart.click("Delete Feb 3, 2027, 12:00 AM")
  chart.click("Delete")
  expect tab.texts(css(".step.total")) == ["Feb 1 $71,000.00", "Feb 2 $71,000.00"]
  chart.click("Delete Feb 2, 2027, 12:00 AM")
  chart.click("Delete")
  expect tab.is_visible("There's nothing to compare yet")
  expect forecasts(chart) == ["$71,000.00 Feb 1"]
  store_board(tab, five_deals_and_quotas())
  expect tab.texts(css(".step.total")) == ["Feb 1 $71,000.00", "Now $71,000.00"]
}

test "once its deals are damaged, a tab doesn't call a quarter empty, and still counts and backs them up" {
  tab = open_reviewed(five_deals_and_quotas())
  tab.type("Quarter", "Q3 2027")
  expect tab.has_text(css("main"), "There are no deals here yet.")
  damage_deals(tab)
  expect not tab.has_text(css("main"), "There are no deals here yet.")
  expect tab.has_text(css("main .alert"), warning)

  for control in ["Your data", "Empty the board"] { tab.click(control) }
  expect tab.is_visible(
    "This erases 5 deals, 2 quotas and 1 snapshot, and can't be undone. "
      + "It also erases the deals that couldn't be read."
  )
  for control in ["Cancel", "Close"] { tab.click(control) }
  expect json.decode<Backup>(backed_up(tab)).pipeline == five_deals_and_quotas()
}
