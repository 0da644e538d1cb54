// What a rename must never do. A rename is `Pipeline.under` with a new naming, and so is showing a
// snapshot under today's names, so these cover both.
import ./changes { Change, between, is_borne_out }
import ./forecast { Scope, worth }
import ./gap_bridge { GapBridge }
import ./naming { Naming }
import ./pipeline { Pipeline }
import ./standing { gap_of, quota_of }

// Nobody's forecast, quota or gap changes, nor the team's. `was` and `now` are one view, by each
// name.
pub proof fn figures_stay(pipeline: Pipeline, naming: Naming, was: Scope, now: Scope) {
  require now.quarter == was.quarter
  require now.owner == was.owner.map(name => pipeline.naming.carry(name, naming))

  spec renamed = pipeline.under(naming)
  claim worth(renamed.deals, renamed.odds, now) == worth(pipeline.deals, pipeline.odds, was)
  claim quota_of(renamed, now) == quota_of(pipeline, was)
  claim gap_of(renamed, now) == gap_of(pipeline, was)
}

// Two copies of a board that differ only by renames show no change, under any names and in any
// view.
pub proof fn nothing_is_listed(
  board: Pipeline,
  earlier: Naming,
  later: Naming,
  today: Naming,
  scope: Scope,
) {
  spec before = board.under(earlier).under(today)
  spec after = board.under(later).under(today)
  claim between(before, after, scope).is_empty()
  claim if GapBridge.between(before, after, scope) is some(bridge) { bridge.lines.is_empty() }

  alike_have_no_lines(before, after, scope)
}

proof fn alike_have_no_lines(before: Pipeline, after: Pipeline, scope: Scope) {
  require before.deals == after.deals and before.odds == after.odds
  require before.quotas.entry_list() == after.quotas.entry_list()
  claim between(before, after, scope).is_empty()
  claim if GapBridge.between(before, after, scope) is some(bridge) { bridge.lines.is_empty() }

  prove every change: Change { not is_borne_out(change, before, after) }
}
