// Changes that replace the deals and the snapshots together.
import json { Json }
import locale
import time { TimeOfDay }
import widgets/dialog
import widgets/toasts
import ../rules/pipeline { Pipeline }
import ../rules/sample { Review, Sample }
import ../rules/snapshot { Snapshot }
import ./calendar
import ./closing
import ./deals
import ./focus
import ./people
import ./reviews
import ./tab_lock

const sample_prefix = "sample-"
const review_time = TimeOfDay { hour: 9, minute: 0, second: 0, ms: 0 }

pub data Backup { pipeline: Pipeline, snapshots: List<Snapshot> }
Backup is Json { is_saved = true }

pub var is_replacing = false
pub live is_sample = reviews.snapshots.any(snapshot => snapshot.id.starts_with(sample_prefix))

// Names what's stored and isn't shown, if there's any.
pub live unreadable: Text? = {
  var parts = List<Text>()
  if deals.is_unreadable { parts.push("the deals") }
  if reviews.is_loading or reviews.is_unavailable {
    parts.push("the snapshots")
  } else if reviews.unreadable_count > 0 {
    parts.push(reviews.unreadable_count.with_noun("snapshot", "snapshots"))
  }

  if parts.is_empty() { none } else { "{parts.join(" and ")} that couldn't be read" }
}

task welcome {
  run while not reviews.is_loading

  if deals.stored_text() is none and reviews.snapshots.is_empty() { await show_first_sample() }
}

task guard_replacement {
  run while @is_replacing

  await closing.ask_first()
}

pub fn Backup.contents(self) -> Text {
  var board = @pipeline.deals.size.with_noun("deal", "deals")
  if not @pipeline.quotas.is_empty() {
    board.add(", {@pipeline.quotas.size.with_noun("quota", "quotas")}")
  }

  "{board} and {@snapshots.size.with_noun("snapshot", "snapshots")}"
}

// A board that can't be read is backed up as an empty one, which keeps the names that are shown.
fn everything() -> Backup {
  Backup {
    pipeline: (deals.shown else Pipeline()).under(people.naming),
    snapshots: reviews.snapshots,
  }
}

pub fn backup_text() -> Text { json.encode(everything()) }

pub fn read_backup(text: Str) -> Backup? { json.try_decode<Backup>(text) }

// The next three ask first, and return whether everything was replaced.
pub fn empty_if_sure() -> Bool {
  nothing = Backup { pipeline: Pipeline(), snapshots: [] }
  await replace_if_sure(nothing, "Start with an empty board?", "Erase everything")
}

pub fn show_sample_if_sure() -> Bool {
  await replace_if_sure(sample_backup(), "Load the sample?", "Replace everything")
}

pub fn restore_if_sure(backup: Backup) -> Bool {
  await replace_if_sure(backup, "Restore this backup?", "Replace everything")
}

// No old snapshot is erased until all that's new is stored. So if storage runs out, the way back
// only takes deleting, which needs no room.
fn replace_if_sure(backup: Backup, question: Str, accept: Str) -> Bool {
  shown = if deals.shown is none {
    reviews.snapshots.size.with_noun("snapshot", "snapshots")
  } else {
    everything().contents()
  }

  var detail = "This erases {shown}, and can't be undone."
  if @unreadable is some(unreadable) { detail.add(" It also erases {unreadable}.") }
  if not await dialog.confirm(question, detail: detail, accept: accept, is_destructive: true) {
    return false
  }

  // A large backup takes a moment to store, and two at once could erase each other's snapshots.
  // So this waits for any that's under way, first in this tab and then in the others.
  await until not @is_replacing
  @is_replacing = true
  on_exit(() => @is_replacing = false)
  await tab_lock.acquire()
  on_exit(() => tab_lock.release())

  addition = await reviews.add_all(backup.snapshots)
  if not (addition.is_complete and deals.start_over(backup.pipeline)) {
    await reviews.delete(addition.new_ids)
    toasts.show("Nothing was replaced. This browser's storage is full or turned off.", kind: :error)
    return false
  }

  focus.start_over()
  await reviews.delete(addition.other_ids)
  true
}

fn show_first_sample() {
  sample = sample_backup()
  if deals.start_over(sample.pipeline) {
    _ = await reviews.add_all(sample.snapshots)
  } else {
    toasts.show("Nothing can be saved. This browser's storage is full or turned off.", kind: :error)
  }
}

fn sample_backup() -> Backup {
  sample = Sample(calendar.today)
  Backup { pipeline: sample.pipeline, snapshots: sample.reviews.map(review => snapshot_of(review)) }
}

fn snapshot_of(review: Review) -> Snapshot {
  taken_at = locale.moment_at(review.day, review_time) else review.day.at(review_time)
  Snapshot("{sample_prefix}{review.day}", taken_at, review.note, review.pipeline)
}
