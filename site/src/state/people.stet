// What each salesperson is called today, and the past reviews under those names.
import ../rules/naming { Naming, Person }
import ./deals
import ./reviews

// If the page opened on unreadable deals, the last snapshot has the latest names that are known.
pub live naming = deals.shown?.naming else reviews.snapshots.last()?.pipeline.naming else Naming {}

// There's one for each snapshot, in the same order. These are copies to show, and are never saved.
pub live past_pipelines = reviews.snapshots.map(snapshot => snapshot.pipeline.under(@naming))

pub fn name_of(person: Person) -> Text { @naming.name_of(person) }

pub fn called(name: Str) -> Person { @naming.person_called(name) }
