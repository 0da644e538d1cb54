// Changes that replace the deals and the snapshots together.
import locale
import time { TimeOfDay }
import widgets/dialog
import ../rules/pipeline { Pipeline }
import ../rules/sample { Review, Sample }
import ../rules/snapshot { Snapshot }
import ./calendar
import ./deals
import ./focus
import ./reviews

const sample_prefix = "sample-"
const review_time = TimeOfDay { hour: 9, minute: 0, second: 0, ms: 0 }

pub live is_sample = reviews.snapshots.any(snapshot => snapshot.id.starts_with(sample_prefix))

task welcome {
  run while not reviews.is_loading

  if deals.was_never_saved and reviews.snapshots.is_empty() { fill_with_sample() }
}

pub action ask_to_start_empty() {
  skip if running

  _ = await erase_if_sure("Start with an empty board?", "Erase everything")
}

fn erase_if_sure(question: Str, accept: Str) -> Bool {
  deal_count = deals.pipeline.deals.size.with_noun("deal", "deals")
  snapshot_count = reviews.snapshots.size.with_noun("snapshot", "snapshots")
  detail = "This erases {deal_count} and {snapshot_count}, and can't be undone."
  if not await dialog.confirm(question, detail: detail, accept: accept, is_destructive: true) {
    return false
  }

  deals.start_over(Pipeline())
  reviews.delete_all()
  focus.start_over()
  true
}

fn fill_with_sample() {
  sample = Sample(calendar.today)
  deals.start_over(sample.pipeline)
  for review in sample.reviews { reviews.add(snapshot_of(review)) }
}

fn snapshot_of(review: Review) -> Snapshot {
  taken_at = locale.moment_at(review.day, review_time) else review.day.at(review_time)
  Snapshot("{sample_prefix}{review.day}", taken_at, review.note, review.pipeline)
}
