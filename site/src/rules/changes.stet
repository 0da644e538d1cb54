// Accounts for the difference between two forecasts, deal by deal.
//
// A deal may have changed in several ways at once. So it's taken from its earlier version to its
// later one in steps that each change one thing, and a step is credited with what it does to the
// deal's value. Each step starts where the last one ended, so rounding leaves nothing over.
import ./deal { Cents, Deal }
import ./forecast { Scope, worth }
import ./pipeline { Pipeline }
import ./stage { Odds, Stage }

// The main reasons are always shown. The others are shown when they occur, since the changes
// wouldn't add up without them.
pub table Reason | label: Str     | is_main: Bool {
  new            | "New"          | true
  advanced       | "Advanced"     | true
  moved_back     | "Moved back"   | false
  resized        | "Resized"      | true
  postponed      | "Postponed"    | true
  pulled_in      | "Pulled in"    | false
  won            | "Won"          | true
  lost           | "Lost"         | true
  reopened       | "Reopened"     | false
  reassigned     | "Reassigned"   | false
  odds_changed   | "Odds changed" | false
  deleted        | "Deleted"      | false
}

// A deal as it stood at some point, with the odds of that time.
pub data Version { deal: Deal, odds: Odds }

fn Version.value(self, scope: Scope) -> Cents { scope.value_of(@deal, @odds) }

// One step, and what it adds to the forecast. A new or deleted deal has only one version, which is
// then both `was` and `now`. A new deal that's already closed is under Won or Lost.
pub data Change { reason: Reason, was: Version, now: Version, cents: Cents, is_new: Bool = false }

pub fn between(before: Pipeline, after: Pipeline, scope: Scope) -> List<Change> {
  claim result.sum(change => change.cents)
    == worth(after.deals, after.odds, scope) - worth(before.deals, before.odds, scope)
  claim every id: Text {
    listed_for(id, result)
      == worth_of(id, after.deals, after.odds, scope)
        - worth_of(id, before.deals, before.odds, scope)
  }

  claim every change in result { is_believable(change) }
  claim every change in result { is_borne_out(change, before, after) }
  claim if scope == Scope {} {
    every id: Text {
      outcomes_listed(id, result) == newly_closed(id, before.deals, after.deals)
    }
  }

  var changes = List<Change>()
  var unmatched = by_id(before)
  for at, deal in after.deals {
    // `unmatched` has just the earlier deals that haven't been met yet.
    invariant every id, earlier in unmatched { earlier.id == id and before.deals.has(earlier) }
    invariant every done in after.deals[..at] { not unmatched.has(done.id) }
    invariant every earlier in before.deals {
      unmatched.has(earlier.id) or any done in 0..at { after.deals[done].id == earlier.id }
    }

    invariant changes.sum(change => change.cents) + worth(before.deals, before.odds, scope)
      == worth(after.deals[..at], after.odds, scope) + worth(unmatched.values(), before.odds, scope)

    // The same balance holds for each deal by itself.
    invariant every id: Text {
      listed_for(id, changes) + worth_of(id, before.deals, before.odds, scope)
        == worth_of(id, after.deals[..at], after.odds, scope)
          + worth_of(id, unmatched.values(), before.odds, scope)
    }

    invariant if scope == Scope {} {
      every id: Text {
        outcomes_listed(id, changes) == newly_closed(id, before.deals, after.deals[..at])
      }
    }

    now = Version { deal, odds: after.odds }
    if unmatched.swap_remove(deal.id) is some(earlier) {
      changes.append(edits(Version { deal: earlier, odds: before.odds }, now, scope))
    } else if scope.covers(deal) {
      reason = reason_if_new(deal.stage)
      changes.push(Change { reason, was: now, now, cents: now.value(scope), is_new: true })
    }
  }

  deleted = unmatched.values()
  spec kept = changes
  for at, deal in deleted {
    invariant changes.sum(change => change.cents)
      == kept.sum(change => change.cents) - worth(deleted[..at], before.odds, scope)
    invariant every id: Text {
      listed_for(id, changes)
        == listed_for(id, kept) - worth_of(id, deleted[..at], before.odds, scope)
    }

    invariant every id: Text { outcomes_listed(id, changes) == outcomes_listed(id, kept) }

    was = Version { deal, odds: before.odds }
    if scope.counts(deal) {
      changes.push(Change { reason: :deleted, was, now: was, cents: -was.value(scope) })
    }
  }

  changes
}

// What the lines of the deal with this id add up to.
pub spec fn listed_for(id: Str, changes: [Change]) -> Int {
  changes.sum(change => if change.now.deal.id == id { change.cents } else { 0 })
}

// What the deal with this id adds to a forecast, which is nothing if there's no such deal.
pub spec fn worth_of(id: Str, deals: [Deal], odds: Odds, scope: Scope) -> Int {
  deals.sum(deal => if deal.id == id { scope.value_of(deal, odds) } else { 0 })
}

// How many lines the deal with this id has under Won and Lost.
pub spec fn outcomes_listed(id: Str, changes: [Change]) -> Int {
  changes.count(change => change.now.deal.id == id and change.reason is (:won | :lost))
}

// This is 1 if the deal with this id is won or lost and wasn't so before, and otherwise 0.
pub spec fn newly_closed(id: Str, before: [Deal], after: [Deal]) -> Int {
  after.count(now => {
    now.id == id
      and now.stage is (:won | :lost)
      and not before.any(was => was.id == id and was.stage == now.stage)
  })
}

// Nobody is told that winning a deal cost money or that losing one made some, or is given a reason
// that the line's own `was` and `now` contradict.
pub spec fn is_believable(change: Change) -> Bool {
  (was, now) = (change.was.deal, change.now.deal)
  match change.reason {
    :new => change.cents >= 0 and now.stage.is_open()
    :deleted => change.cents <= 0
    :won if change.is_new => change.cents == now.amount and now.stage == :won
    :lost if change.is_new => change.cents == 0 and now.stage == :lost
    :won => change.cents >= 0 and was.stage != :won and now.stage == :won
    :lost => change.cents <= 0 and was.stage != :lost and now.stage == :lost
    :advanced => now.stage.is_open() and Int(now.stage) > Int(was.stage)
    :moved_back => was.stage.is_open() and Int(now.stage) < Int(was.stage)
    :reopened => now.stage.is_open() and not was.stage.is_open()
    :resized => (now.amount > was.amount and change.cents >= 0)
      or (now.amount < was.amount and change.cents <= 0)
    :postponed => now.closes > was.closes
    :pulled_in => now.closes < was.closes
    :reassigned => now.owner != was.owner
    :odds_changed => change.now.odds.at(now.stage) != change.was.odds.at(now.stage)
  }
}

// Nobody is told of something that didn't happen. This goes by the two pipelines, since a line
// could make up its `was` and `now`.
pub spec fn is_borne_out(change: Change, before: Pipeline, after: Pipeline) -> Bool {
  id = change.now.deal.id
  was_there = before.deals.any(deal => deal.id == id)
  is_there = after.deals.any(deal => deal.id == id)
  match change.reason {
    :new | :won | :lost if change.is_new => after.deals.has(change.now.deal) and not was_there
    _ if change.is_new => false
    :deleted => was_there and not is_there
    else => any was in before.deals {
      was.id == id and any now in after.deals {
        now.id == id
          and happened(
            change.reason,
            Version { deal: was, odds: before.odds },
            Version { deal: now, odds: after.odds },
          )
      }
    }
  }
}

spec fn happened(reason: Reason, was: Version, now: Version) -> Bool {
  reason is not (:new | :deleted) and is_believable(Change { reason, was, now, cents: 0 })
}

fn by_id(pipeline: Pipeline) -> Map<Text, Deal> {
  claim result.values() == pipeline.deals
  claim every id, deal in result { deal.id == id }

  var deals = Map<Text, Deal>()
  for at, deal in pipeline.deals {
    invariant every later in at..pipeline.deals.size { not deals.has(pipeline.deals[later].id) }

    deals[deal.id] = deal
  }

  deals
}

// The order of the steps is owner, date, amount, stage and odds. So a deal that leaves a quarter
// takes away just what that quarter had counted on, whatever else has happened to it.
fn edits(was: Version, now: Version, scope: Scope) -> List<Change> {
  proved require was.deal.id == now.deal.id
  claim result.sum(change => change.cents) == now.value(scope) - was.value(scope)
  claim every change in result { is_believable(change) }
  claim every change in result { happened(change.reason, was, now) }
  claim every change in result { change.now.deal.id == now.deal.id }
  claim every id: Text {
    listed_for(id, result)
      == if id == now.deal.id { now.value(scope) - was.value(scope) } else { 0 }
  }

  spec has_closed = now.deal.stage is (:won | :lost) and now.deal.stage != was.deal.stage
  claim if scope == Scope {} {
    every id: Text {
      outcomes_listed(id, result) == if id == now.deal.id and has_closed { 1 } else { 0 }
    }
  }

  if now.deal.stage == :lost { return step(:lost, was, now, scope) }

  renamed = Version { ..was, deal: Deal { ..was.deal, name: now.deal.name } }
  reassigned = Version { ..was, deal: Deal { ..renamed.deal, owner: now.deal.owner } }
  redated = Version { ..was, deal: Deal { ..reassigned.deal, closes: now.deal.closes } }
  resized = Version { ..was, deal: Deal { ..redated.deal, amount: now.deal.amount } }
  restaged = Version { ..was, deal: Deal { ..resized.deal, stage: now.deal.stage } }
  date_reason = if now.deal.closes > was.deal.closes { Reason.postponed } else { :pulled_in }

  var changes = step(:reassigned, renamed, reassigned, scope)
  changes.append(step(date_reason, reassigned, redated, scope))
  changes.append(step(:resized, redated, resized, scope))
  changes.append(step(stage_reason(was.deal.stage, now.deal.stage), resized, restaged, scope))
  if now.odds.at(now.deal.stage) != was.odds.at(now.deal.stage) {
    changes.append(step(:odds_changed, restaged, now, scope))
  }

  changes
}

// A step is listed if it changes a deal that counts, even when it moves no money, as a postponement
// within the quarter doesn't.
fn step(reason: Reason, was: Version, now: Version, scope: Scope) -> List<Change> {
  if was == now or not (scope.counts(was.deal) or scope.counts(now.deal)) { return [] }
  [Change { reason, was, now, cents: now.value(scope) - was.value(scope) }]
}

table reason_if_new(stage: Stage) -> Reason {
  :won  => :won
  :lost => :lost
  else  => :new
}

fn stage_reason(was: Stage, now: Stage) -> Reason {
  if now == :won { return :won }
  if not was.is_open() { return :reopened }
  if Int(now) > Int(was) { :advanced } else { :moved_back }
}
