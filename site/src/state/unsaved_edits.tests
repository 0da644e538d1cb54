// An edit that isn't saved never looks saved.
import json
import test_tabs { BrowserTab, css, open_tab, role, wait }
import ../rules/examples { five_deals, five_deals_and_quotas }
import ../rules/stage { Stage }
import ../testing/every_edit { Edit, make_edit, open_for_any_edit }
import ../testing/readings { board_forecast, lane }
import ../testing/setup {
  open_board, open_reviewed, store_board, store_text, stored_board, stored_json,
}
import ../testing/steps { backed_up, drag_to, edit_deal, enter_odds }
import ./screen { Screen }
import ./workspace { Backup }

with test_tabs

const unsaved = "Your changes couldn't be saved on this device. "
  + "A reload would lose your edits. A backup keeps them, so download one under Your data."

const until_reload = "{unsaved} This tab can't save again until it's reloaded."

fn notices(tab: BrowserTab) -> List<Text> { tab.texts(css("main .alert")) }

fn dismiss_all(tab: BrowserTab) {
  while tab.count(role(:button, "Dismiss")) > 0 { tab.click("Dismiss") }
}

test "an edit that there's no room for is reported, and is saved with the next" {
  tab = open_board(five_deals())
  tab.set_storage_full(true)
  edit_deal(tab, "Dock", "Name", "Pier")
  expect tab.has_text(css("body"), "Your changes couldn't be saved on this device.")
  tab.set_storage_full(false)
  edit_deal(tab, "Acme", "Stage", "Lead")
  tab.reload()
  expect lane(tab, "lead") == ["Acme", "Pier"]
}

test "every screen says that edits are unsaved until they're saved, and a backup has them" {
  set_time_limit(120s)
  tab = open_reviewed(five_deals_and_quotas())
  wait(1m)
  tab.set_storage_full(true)
  drag_to(tab, "Dock", "qualified")
  dismiss_all(tab)
  drag_to(tab, "Acme", "won")
  expect board_forecast(tab) == "$112,500.00"
  for shown in Screen.all.reversed() {
    tab.click(role(:link, shown.label))
    expect notices(tab) == [unsaved] and tab.count(css("main .alert button")) == 0
  }

  kept = json.decode<Backup>(backed_up(tab)).pipeline
  expect kept.find("Dock")?.stage == Stage.qualified and kept.find("Acme")?.stage == Stage.won

  tab.set_storage_full(false)
  enter_odds(tab, "Qualified", "30")
  expect notices(tab).is_empty()
  tab.reload()
  expect board_forecast(tab) == "$113,000.00"
}

test "a tab that can't save until it's reloaded says so" {
  set_time_limit(120s)
  tab = open_reviewed(five_deals_and_quotas())
  tab.set_storage_full(true)
  drag_to(tab, "Dock", "qualified")
  tab.set_storage_full(false)
  other = open_tab("/")
  enter_odds(other, "Proposal", "60")
  drag_to(tab, "Acme", "won")
  expect notices(tab) == [until_reload] and notices(other).is_empty()
  tab.reload()
  expect notices(tab).is_empty() and board_forecast(tab) == "$79,000.00"
}

test "every kind of edit that there's no room for brings the notice" {
  set_time_limit(120s)
  tab = open_for_any_edit()
  expect notices(tab).is_empty()
  tab.set_storage_full(true)
  make_edit(tab, each(Edit.all))
  expect notices(tab) == [unsaved]
}

type Event = odds(has_room: Bool) | undo(has_room: Bool) | other_tab(is_heard: Bool) | reload
type Events = List<Event> where it.size <= 8

// This tab edits Lead's odds, and the other edits Proposal's.
test "whatever happens, the notice is there just while something's unsaved, and is true" (
  events: Events,
) {
  set_time_limit(120s)
  tab = open_tab("/")
  store_board(tab, five_deals_and_quotas())
  var needs_reload = false
  for at, event in events {
    was_saved = notices(tab).is_empty()
    match event {
      :odds(has_room) => {
        tab.set_storage_full(not has_room)
        enter_odds(tab, "Lead", "{20 + at}")
        expect (stored_board(tab).odds.lead == 20 + at) == (has_room and not needs_reload)
      }
      :undo(has_room) => {
        tab.set_storage_full(not has_room)
        if tab.is_enabled("Undo") { tab.click("Undo") }

        // Once every unsaved edit is undone, the tab catches up with the other.
        if tab.value("Odds for Lead") == "{stored_board(tab).odds.lead}" { needs_reload = false }
      }
      :other_tab(is_heard) => {
        var board = stored_board(tab)
        board.set_odds(:proposal, 60 + at)
        tab.set_storage_full(false)
        store_board(tab, board, is_heard: is_heard)
        needs_reload = not was_saved

        // A tab that hasn't heard finds out at its next edit.
        if not is_heard { enter_odds(tab, "Lead", "{20 + at}") }
      }
      :reload => {
        tab.reload()
        needs_reload = false
      }
    }

    dismiss_all(tab)
    if needs_reload {
      expect notices(tab) == [until_reload]
    } else if tab.value("Odds for Lead") == "{stored_board(tab).odds.lead}" {
      expect notices(tab).is_empty()
      expect tab.value("Odds for Proposal") == "{stored_board(tab).odds.proposal}"
    } else {
      expect notices(tab) == [unsaved]
    }
  }
}

test "the notice stays in sight when the board is scrolled" {
  set_time_limit(120s)
  tab = open_board(five_deals())
  tab.resize(each(390, 1280), 500)
  tab.set_storage_full(true)
  make_edit(tab, :odds)
  tab.scroll_by(css(".stage-lead ul"), 0.0, 2000.0)
  wait(1s)
  (bar, notice) = (tab.bounding_box(css(".shell > header")), tab.bounding_box(css(".unsaved")))
  expect tab.bounding_box(css("h1")).y < 0.0 and notice.y >= bar.y + bar.height
}

// A test has only one version of the page, so a full storage stands in for the slot's refusal.
test "a failed save over a later version's fields calls for a reload, and over an older one's doesn't" {
  tab = open_board(five_deals())
  saved = stored_json(tab)
  (quotas, notice) = each((`,"quotas":[],"later":1`, until_reload), ("", unsaved))
  expect saved.contains(`,"quotas":[]`)
  store_text(tab, saved.replace(`,"quotas":[]`, quotas))
  tab.set_storage_full(true)
  make_edit(tab, :odds)
  expect notices(tab) == [notice]
}

test "a tab whose unsaved edits are all taken back catches up, and can save again" {
  tab = open_board(five_deals())
  tab.set_storage_full(true)
  make_edit(tab, :odds)
  tab.set_storage_full(false)
  enter_odds(open_tab("/"), "Proposal", "60")
  expect notices(tab) == [until_reload]
  if each(true, false) { tab.click("Undo") } else { enter_odds(tab, "Lead", "10") }
  expect notices(tab).is_empty() and tab.value("Odds for Proposal") == "60"
  expect tab.is_disabled("Undo") and tab.is_disabled("Redo")
  make_edit(tab, :odds)
  expect stored_board(tab).odds.lead == 15
}
