// Leads from one gap to quota to another, with a line for each salesperson who moved it.
import ./deal { Cents }
import ./forecast { Scope, total, worth }
import ./lists { parts_add_up }
import ./pipeline { Pipeline }
import ./standing { gap_of, is_in_view, people_in, quota_of, quota_sum, takes_part }

pub data Line {
  owner: Text,
  forecast_change: Cents,
  old_quota: Cents?,
  new_quota: Cents?,
  effect: Cents?,
}

// A side that has no quota has no gap.
pub type GapBridge {
  pub readonly start: Cents?,
  pub readonly lines: List<Line>,
  pub readonly end: Cents?,
}
  claim if @start is some(start) and @end is some(end) {
    start + @lines.sum(line => line.effect else 0) == end
  }

  claim every line in @lines { (line.effect is none) == (@start is none or @end is none) }

// This is none if neither side has a quota in view.
pub fn GapBridge.between(before: Pipeline, after: Pipeline, scope: Scope) -> GapBridge? {
  claim (result is none) == (gap_of(before, scope) is none and gap_of(after, scope) is none)
  claim if result is some(bridge) {
    bridge.start == gap_of(before, scope) and bridge.end == gap_of(after, scope)
  }

  claim if result is some(bridge) {
    every line in bridge.lines {
      is_accurate(line, before, after, Scope { ..scope, owner: line.owner })
    }
  }

  // Nobody who moved the gap is left out or listed twice, and nobody else is blamed.
  claim if result is some(bridge) {
    every owner: Text {
      bridge.lines.count(line => line.owner == owner)
        == if (scope.owner is none or scope.owner == owner)
            and has_moved(before, after, Scope { ..scope, owner }) {
              1
            } else {
              0
            }
    }
  }

  (start, end) = (gap_of(before, scope), gap_of(after, scope))
  if start is none and end is none { return none }
  people = people_in([before, after], scope)
  proof people_add_up(before, scope, people)
  proof people_add_up(after, scope, people)
  lines = lines_for(people, before, after, scope, start is not none and end is not none)
  GapBridge { start, lines, end }
}

fn lines_for(
  people: [Text],
  before: Pipeline,
  after: Pipeline,
  scope: Scope,
  has_effects: Bool,
) -> List<Line> {
  claim every line in result { (line.effect is not none) == has_effects }
  claim every line in result {
    is_accurate(line, before, after, Scope { ..scope, owner: line.owner })
  }

  claim if has_effects {
    result.sum(line => line.effect else 0)
      == gaps_of(people, after, scope) - gaps_of(people, before, scope)
  }

  claim every name: Text {
    result.count(line => line.owner == name)
      == if has_moved(before, after, Scope { ..scope, owner: name }) {
        people.count(one => one == name)
      } else {
        0
      }
  }

  var lines = List<Line>()
  for at, owner in people {
    invariant if has_effects {
      lines.sum(line => line.effect else 0)
        == gaps_of(people[..at], after, scope) - gaps_of(people[..at], before, scope)
    }

    theirs = Scope { ..scope, owner }
    forecast_change = total(after, theirs) - total(before, theirs)
    (old_quota, new_quota) = (quota_of(before, theirs), quota_of(after, theirs))
    if forecast_change == 0 and old_quota == new_quota { continue }
    quota_change = (new_quota else 0) - (old_quota else 0)
    effect: Cents? = if has_effects { forecast_change - quota_change } else { none }
    lines.push(Line { owner, forecast_change, old_quota, new_quota, effect })
  }

  lines
}

spec fn has_moved(before: Pipeline, after: Pipeline, scope: Scope) -> Bool {
  worth(before.deals, before.odds, scope) != worth(after.deals, after.odds, scope)
    or quota_of(before, scope) != quota_of(after, scope)
}

spec fn is_accurate(line: Line, before: Pipeline, after: Pipeline, scope: Scope) -> Bool {
  rise = worth(after.deals, after.odds, scope) - worth(before.deals, before.odds, scope)
  line.forecast_change == rise
    and line.old_quota == quota_of(before, scope)
    and line.new_quota == quota_of(after, scope)
    and if line.effect is some(effect) {
      effect == rise - (line.new_quota else 0) + (line.old_quota else 0)
    }
}

// These people's gaps together, with a missing quota as $0.
spec fn gaps_of(people: [Text], pipeline: Pipeline, scope: Scope) -> Int {
  people.sum(owner => worth(pipeline.deals, pipeline.odds, Scope { ..scope, owner }))
    - people.sum(owner => quota_sum(pipeline.quotas, Scope { ..scope, owner }))
}

// No money is counted twice or left out when a gap is split by salesperson.
proof fn people_add_up(pipeline: Pipeline, scope: Scope, people: [Text]) {
  require every name: Text {
    if scope.owner is some(owner) and owner != name { people.count(one => one == name) == 0 }
  }

  require every name: Text {
    if takes_part(name, pipeline, scope) { people.count(one => one == name) == 1 }
  }

  claim gaps_of(people, pipeline, scope)
    == worth(pipeline.deals, pipeline.odds, scope) - quota_sum(pipeline.quotas, scope)

  prove every name in people { people.count(one => one == name) > 0 }

  prove every deal in pipeline.deals {
    if scope.counts(deal) { takes_part(deal.owner, pipeline, scope) }
  }

  parts_add_up(
    pipeline.deals,
    deal => scope.value_of(deal, pipeline.odds),
    deal => deal.owner,
    people,
    owner => worth(pipeline.deals, pipeline.odds, Scope { ..scope, owner }),
  )

  prove every entry in pipeline.quotas.entry_list() {
    if is_in_view(entry.key, scope) { takes_part(entry.key.owner, pipeline, scope) }
  }

  parts_add_up(
    pipeline.quotas.entry_list(),
    entry => if is_in_view(entry.key, scope) { entry.value } else { 0 },
    entry => entry.key.owner,
    people,
    owner => quota_sum(pipeline.quotas, Scope { ..scope, owner }),
  )
}
