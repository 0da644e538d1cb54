// Changes that replace the deals and the snapshots together.
import json { Json }
import locale
import time { TimeOfDay }
import widgets/dialog
import ../rules/pipeline { Pipeline }
import ../rules/sample { Review, Sample }
import ../rules/snapshot { Snapshot }
import ./calendar
import ./deals
import ./focus
import ./reviews

const sample_prefix = "sample-"
const review_time = TimeOfDay { hour: 9, minute: 0, second: 0, ms: 0 }

pub data Backup { pipeline: Pipeline, snapshots: List<Snapshot> }
Backup is Json { is_saved = true }

pub live is_sample = reviews.snapshots.any(snapshot => snapshot.id.starts_with(sample_prefix))

task welcome {
  run while not reviews.is_loading

  if deals.was_never_saved and reviews.snapshots.is_empty() { await fill_with(sample_backup()) }
}

pub fn Backup.contents(self) -> Text {
  deal_count = @pipeline.deals.size.with_noun("deal", "deals")
  "{deal_count} and {@snapshots.size.with_noun("snapshot", "snapshots")}"
}

fn everything() -> Backup {
  Backup { pipeline: deals.pipeline, snapshots: reviews.snapshots }
}

pub fn backup_text() -> Text { json.encode(everything()) }

pub fn read_backup(text: Str) -> Backup? { json.try_decode<Backup>(text) }

// The next three ask first, and return whether the person agreed.
pub fn empty_if_sure() -> Bool {
  await erase_if_sure("Start with an empty board?", "Erase everything")
}

pub fn show_sample_if_sure() -> Bool {
  if not await erase_if_sure("Load the sample?", "Replace everything") { return false }
  await fill_with(sample_backup())
  true
}

pub fn restore_if_sure(backup: Backup) -> Bool {
  if not await erase_if_sure("Restore this backup?", "Replace everything") { return false }
  await fill_with(backup)
  true
}

fn erase_if_sure(question: Str, accept: Str) -> Bool {
  detail = "This erases {everything().contents()}, and can't be undone."
  if not await dialog.confirm(question, detail: detail, accept: accept, is_destructive: true) {
    return false
  }

  deals.start_over(Pipeline())
  await reviews.delete_all()
  focus.start_over()
  true
}

fn fill_with(backup: Backup) {
  deals.start_over(backup.pipeline)
  for snapshot in backup.snapshots { _ = await reviews.add(snapshot) }
}

fn sample_backup() -> Backup {
  sample = Sample(calendar.today)
  Backup { pipeline: sample.pipeline, snapshots: sample.reviews.map(review => snapshot_of(review)) }
}

fn snapshot_of(review: Review) -> Snapshot {
  taken_at = locale.moment_at(review.day, review_time) else review.day.at(review_time)
  Snapshot("{sample_prefix}{review.day}", taken_at, review.note, review.pipeline)
}
