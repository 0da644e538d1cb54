// Leads from one gap to quota to another, with a line for each salesperson who moved it.
import ./deal { Cents }
import ./forecast { Scope, total, worth }
import ./pipeline { Pipeline }
import ./standing { gap_of, people_in, quota_of }

pub data Line {
  owner: Text,
  forecast_change: Cents,
  old_quota: Cents?,
  new_quota: Cents?,
  effect: Cents?,
}

// A side that has no quota has no gap.
pub type GapBridge {
  pub readonly start: Cents?,
  pub readonly lines: List<Line>,
  pub readonly end: Cents?,
}
  claim if @start is some(start) and @end is some(end) {
    start + @lines.sum(line => line.effect else 0) == end
  }

  claim every line in @lines { (line.effect is none) == (@start is none or @end is none) }

// This is none if neither side has a quota in view.
pub fn GapBridge.between(before: Pipeline, after: Pipeline, scope: Scope) -> GapBridge? {
  claim (result is none) == (gap_of(before, scope) is none and gap_of(after, scope) is none)
  claim if result is some(bridge) {
    bridge.start == gap_of(before, scope) and bridge.end == gap_of(after, scope)
  }

  claim if result is some(bridge) {
    every line in bridge.lines {
      is_accurate(line, before, after, Scope { ..scope, owner: line.owner })
    }
  }

  // Nobody who moved the gap is left out or listed twice, and nobody else is blamed.
  claim if result is some(bridge) {
    every owner: Text {
      bridge.lines.count(line => line.owner == owner)
        == if (scope.owner is none or scope.owner == owner)
            and has_moved(before, after, Scope { ..scope, owner }) {
              1
            } else {
              0
            }
    }
  }

  (start, end) = (gap_of(before, scope), gap_of(after, scope))
  if start is none and end is none { return none }
  has_effects = start is not none and end is not none
  var lines = List<Line>()
  for owner in people_in([before, after], scope) {
    theirs = Scope { ..scope, owner }
    forecast_change = total(after, theirs) - total(before, theirs)
    (old_quota, new_quota) = (quota_of(before, theirs), quota_of(after, theirs))
    if forecast_change == 0 and old_quota == new_quota { continue }
    effect = forecast_change - ((new_quota else 0) - (old_quota else 0))
    lines.push(Line {
      owner,
      forecast_change,
      old_quota,
      new_quota,
      effect: if has_effects { effect } else { none },
    })
  }

  GapBridge { start, lines, end }
}

spec fn has_moved(before: Pipeline, after: Pipeline, scope: Scope) -> Bool {
  worth(before.deals, before.odds, scope) != worth(after.deals, after.odds, scope)
    or quota_of(before, scope) != quota_of(after, scope)
}

spec fn is_accurate(line: Line, before: Pipeline, after: Pipeline, scope: Scope) -> Bool {
  rise = worth(after.deals, after.odds, scope) - worth(before.deals, before.odds, scope)
  line.forecast_change == rise
    and line.old_quota == quota_of(before, scope)
    and line.new_quota == quota_of(after, scope)
    and if line.effect is some(effect) {
      effect == rise - (line.new_quota else 0) + (line.old_quota else 0)
    }
}
