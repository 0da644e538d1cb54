// What each salesperson is called today, and the past reviews under those names.
import ../rules/names { Person }
import ../rules/pipeline { Pipeline }
import ./deals
import ./reviews

live has_no_board = deals.is_unreadable and deals.pipeline == Pipeline()

// If the page opened on unreadable deals, the last snapshot has the latest names that are known.
pub live naming = if @has_no_board and reviews.snapshots.last() is some(last) {
  last.pipeline.naming
} else {
  deals.pipeline.naming
}

// There's one for each snapshot, in the same order. These are copies to show, and are never saved.
pub live past_pipelines = reviews.snapshots.map(snapshot => snapshot.pipeline.under(@naming))

pub fn name_of(person: Person) -> Text { @naming.name_of(person) }

pub fn called(name: Str) -> Person { @naming.person_called(name) }
