// The two points in time that are being compared.
import locale
import ../rules/bridge { Bridge }
import ../rules/gap_bridge { GapBridge }
import ../rules/pipeline { Pipeline }
import ../rules/slipping { Trail }
import ../rules/snapshot { Snapshot }
import ./deals
import ./focus
import ./people
import ./reviews

// These are snapshots' ids. A `to` of none stands for the live board.
data Choice { from: Text, to: Text? }

// These are positions among the snapshots, and the one after the last stands for the live board.
pub data Span { from: Size, to: Size } where from < to

var choice: Choice? = none

// There's a position for each snapshot, and one for the live board if the page has read it.
pub live position_count = reviews.snapshots.size + if deals.shown is none { 0 } else { 1 }

pub live span: Span? = chosen_span(@choice, reviews.snapshots, @position_count)
  else usual_span(reviews.snapshots, deals.shown)

pub live slipping_now: List<Trail> = if deals.shown is none {
  []
} else {
  slipping_at(reviews.snapshots.size)
}

pub fn choose(from: Str, to: Text?) { @choice = Choice { from, to } }

pub fn pipeline_at(position: Size) -> Pipeline {
  people.past_pipelines.get(position) else deals.shown else panic("unread deals have no position")
}

pub fn day_at(position: Size) -> Text {
  snapshot = reviews.snapshots.get(position) else return "Now"
  locale.moment_date(snapshot.taken_at, style: :month_and_day)
}

// The deals that were flagged at this position, going by all the reviews up to it.
pub fn slipping_at(position: Size) -> List<Trail> {
  slipping.flagged(List.filled_by(position + 1, at => pipeline_at(at)))
}

pub fn Span.bridge(self) -> Bridge { Bridge(pipeline_at(@from), pipeline_at(@to), focus.scope) }

pub fn Span.gap_bridge(self) -> GapBridge? {
  GapBridge.between(pipeline_at(@from), pipeline_at(@to), focus.scope)
}

// A span always runs forward, so it ends at the last position if its end has gone or comes too
// early.
fn chosen_span(wanted: Choice?, snapshots: [Snapshot], count: Size) -> Span? {
  ids = try wanted
  from = try snapshots.find_where(snapshot => snapshot.id == ids.from)
  last = count - 1
  if from == last { return none }
  to = snapshots.find_where(snapshot => snapshot.id == ids.to) else last
  Span { from, to: if to > from { to } else { last } }
}

// That's from the last review to now. Just after a review there's nothing to see there, so it's
// then from the review before, as it is if the live board is unknown.
fn usual_span(snapshots: [Snapshot], now: Pipeline?) -> Span? {
  last = try snapshots.last()
  ends_at_last = now is none or (snapshots.size > 1 and last.pipeline == now)
  to = if ends_at_last { snapshots.size - 1 } else { snapshots.size }
  if to == 0 { none } else { Span { from: to - 1, to } }
}
