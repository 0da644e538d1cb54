import test_tabs { BrowserTab, becomes_true, css, open_blank_tab, open_tab }
import ../rules/examples { a_deal, day, five_deals, pipeline_of }
import ../testing/readings { forecasts }
import ../testing/setup {
  damage_deals, is_still_damaged, open_board, open_reviewed, stored_board, stored_json,
  use_chromium,
}
import ../testing/steps { ask_to_restore, backed_up, empty_board, restore, restore_file }
import ./fake_shelf { FakeShelf, overlap }
import ./shelf { Shelf }
import ./tab_lock { LockChoice }

with test_tabs

const refusal = "Nothing was replaced. This browser's storage is full or turned off."

// This is what `forecasts` gives for the five deals, with one snapshot of them.
const unchanged: List<Text> = ["$71,000.00 Mar 1", "$71,000.00 Now"]

fn one_win(dollars: Int) -> Pipeline { pipeline_of([a_deal("Forge", :won, dollars * 100)]) }

fn too_large() -> Pipeline { pipeline_of([a_deal("x".repeat(3_000_000), :won, 1)]) }

fn a_snapshot(id: Str, date: Str, dollars: Int) -> Snapshot {
  Snapshot(id, day(date).start_of_day(), "", one_win(dollars))
}

fn small_backup() -> Backup {
  Backup { pipeline: one_win(9), snapshots: [a_snapshot("a", "2027-02-01", 1)] }
}

test "a restore replaces everything in every tab, but only after a yes" {
  tab = open_reviewed(five_deals(), screen: "Reviews")
  other = open_tab("/?screen=reviews")
  restore(tab, small_backup(), answer: "Cancel")
  tab.reload()
  expect forecasts(tab) == unchanged
  restore(tab, small_backup())
  expect not tab.is_visible(refusal)
  expect [tab, other].all(shown => forecasts(shown) == ["$1.00 Feb 1", "$9.00 Now"])
}

test "a restore that there's no room for changes nothing" {
  tab = open_reviewed(five_deals(), screen: "Reviews")
  tab.set_storage_full(true)
  restore(tab, each(small_backup(), Backup { ..small_backup(), snapshots: [] }))
  expect tab.is_visible(refusal) and forecasts(tab) == unchanged
  tab.reload()
  expect forecasts(tab) == unchanged
}

test "a restore that was refused can be tried again" {
  tab = open_reviewed(five_deals(), screen: "Reviews")
  tab.set_storage_full(true)
  restore(tab, small_backup())
  tab.set_storage_full(false)
  for control in ["Restore 1 deal and 1 snapshot", "Replace everything"] { tab.click(control) }
  expect forecasts(tab) == ["$1.00 Feb 1", "$9.00 Now"]
}

test "a restore erases nothing if its deals need no room and its snapshots do" {
  tab = open_reviewed(five_deals(), screen: "Reviews")
  same_deals = stored_board(tab)
  tab.set_storage_full(true)
  restore(tab, Backup { ..small_backup(), pipeline: same_deals })
  expect tab.is_visible(refusal)
  tab.reload()
  expect forecasts(tab) == unchanged
}

test "a restore is taken back if its snapshots fit and its deals don't" {
  tab = open_reviewed(five_deals(), screen: "Reviews")

  // Chromium only has about 5 MB for the deals.
  use_chromium(tab)
  restore(tab, Backup { ..small_backup(), pipeline: too_large() })
  expect tab.is_visible(refusal) and forecasts(tab) == unchanged
  tab.reload()
  expect forecasts(tab) == unchanged
}

test "a backup's snapshot takes the place of a different or damaged one that has its id" {
  tab = open_reviewed(five_deals(), screen: "Reviews")
  tab.store_file(
    "snapshots/a",
    each(json.encode(a_snapshot("a", "2027-02-01", 5)), "damaged").bytes,
  )
  restore(tab, small_backup())
  tab.reload()
  expect forecasts(tab) == ["$1.00 Feb 1", "$9.00 Now"] and tab.count(css(".alert")) == 0
}

test "a first visit with no room says so, and the sample comes once there is" {
  tab = open_blank_tab()
  tab.set_storage_full(true)
  tab.visit("/?screen=reviews")
  expect tab.is_visible("Nothing can be saved. This browser's storage is full or turned off.")
  tab.set_storage_full(false)
  tab.reload()
  expect tab.count(css("tbody tr")) == 6
}

test "every snapshot in a backup is restored, even if some share an id" {
  tab = open_reviewed(five_deals(), screen: "Reviews")
  first = a_snapshot("a", "2027-02-01", 1)
  backup = Backup {
    pipeline: one_win(9),
    snapshots: [first, a_snapshot("a", "2027-02-08", 2), first],
  }

  // The second time, the first of them is already stored.
  for _ in 0..2 {
    restore(tab, backup)
    expect not tab.is_visible(refusal)
    tab.reload()
    expect forecasts(tab) == ["$1.00 Feb 1", "$1.00 Feb 1", "$2.00 Feb 8", "$9.00 Now"]
  }
}

test "a restore changes nothing if the browser won't list what's there" with Shelf = FakeShelf {} {
  tab = open_reviewed(five_deals(), screen: "Reviews")
  Shelf.list.answer_next(:refused)
  restore(tab, small_backup())
  expect tab.is_visible(refusal) and forecasts(tab) == unchanged
}

// Returns the forecasts that are left when both tabs have finished.
fn restore_in_two_tabs(stored: Backup, first: Backup, gap: Duration, second: Backup) -> List<Text> {
  (tab, other) = (open_tab("/?screen=reviews"), open_tab("/"))
  restore(tab, stored)
  ask_to_restore(tab, first)
  ask_to_restore(other, second)
  overlap(() => tab.click("Replace everything"), gap, () => other.click("Replace everything"))
  for shown in [tab, other] {
    expect becomes_true(1m, () => shown.count(css("dialog")) == 0)
  }

  tab.reload()
  forecasts(tab)
}

test "two tabs that restore at once don't erase each other's snapshots" with Shelf = FakeShelf {} {
  another = Backup { pipeline: one_win(8), snapshots: [a_snapshot("b", "2027-02-08", 2)] }
  expect restore_in_two_tabs(small_backup(), another, 500ms, small_backup())
    == ["$1.00 Feb 1", "$9.00 Now"]
}

// It has a snapshot for each of these days of February.
fn february_backup(days: [Int]) -> Backup {
  Backup {
    pipeline: one_win(days.sum()),
    snapshots: days.map(nth => a_snapshot("{nth}", "2027-02-0{nth}", nth)),
  }
}

test "however two restores overlap, just the later one is left" with Shelf = FakeShelf {} {
  set_time_limit(120s)
  first = february_backup(each(List<Int>(), [2, 3]))
  days: List<Int> = each([1, 2], [2, 3])
  gap = each(500ms, 1500ms)
  expect restore_in_two_tabs(february_backup([1, 2]), first, gap, february_backup(days))
    == days.map(nth => "${nth}.00 Feb {nth}") + ["${days.sum()}.00 Now"]
}

test "a restore says so if an old snapshot is left among the new" with Shelf = FakeShelf {} {
  tab = open_reviewed(five_deals(), screen: "Reviews")
  Shelf.erase.answer_next(:refused)
  restore(tab, small_backup())
  expect forecasts(tab) == ["$1.00 Feb 1", "$71,000.00 Mar 1", "$9.00 Now"]
  expect tab.is_visible("This browser wouldn't erase 1 snapshot. Try again under Reviews.")
}

test "a restore that's refused leaves even unreadable deals as they were" {
  tab = open_board(five_deals())
  use_chromium(tab)  // It limits the size of the deals.
  damage_deals(tab)
  tab.reload()
  restore(tab, Backup { pipeline: too_large(), snapshots: [] })
  expect tab.is_visible(refusal) and is_still_damaged(tab)
}

data FixedLock { choice: Text? }

FixedLock is LockChoice {
  fn name(self) -> Text? { @choice }
}

fn expect_to_empty_and_restore(tab: BrowserTab) {
  tab.click("Reviews")
  backup = backed_up(tab)
  empty_board(tab)
  expect tab.count(css("dialog")) == 0 and forecasts(tab).is_empty()
  expect stored_json(tab) == json.encode(Pipeline())
  restore_file(tab, backup, "5 deals and 1 snapshot")
  expect tab.count(css("dialog")) == 0
  expect forecasts(tab) == unchanged
}

test "emptying and restoring finish with no lock" with LockChoice = FixedLock { choice: none } {
  expect_to_empty_and_restore(open_reviewed(five_deals()))
}

// A real browser refuses any lock whose name begins with a hyphen, but the simulated one doesn't.
test "emptying and restoring finish if the lock is refused"
    with LockChoice = FixedLock { choice: "-reserved" } {
  set_time_limit(120s)
  tab = open_reviewed(five_deals())
  use_chromium(tab)
  expect_to_empty_and_restore(tab)
}
