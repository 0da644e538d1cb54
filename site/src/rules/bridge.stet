// A bridge leads from one forecast to another, with a leg for each reason that it moved. It has
// every figure that the page shows about a comparison.
import ./changes { Change, Reason, between }
import ./deal { Cents }
import ./forecast { Scope, total, worth }
import ./pipeline { Pipeline }

// The changes that have one reason, from the largest, and their subtotal.
pub type Leg {
  pub readonly reason: Reason,
  pub readonly changes: List<Change>,
  pub readonly cents: Cents,
}
  claim @cents == @changes.sum(change => change.cents)

pub type Bridge { pub readonly start: Cents, pub readonly legs: List<Leg>, pub readonly end: Cents }
  claim @start + @legs.sum(leg => leg.cents) == @end

pub fn Bridge.new(before: Pipeline, after: Pipeline, scope: Scope) -> Bridge {
  claim result.start == worth(before.deals, before.odds, scope)
  claim result.end == worth(after.deals, after.odds, scope)

  Bridge {
    start: total(before, scope),
    legs: legs_of(between(before, after, scope)),
    end: total(after, scope),
  }
}

pub fn Bridge.difference(self) -> Cents { @end - @start }

pub fn Bridge.changes(self) -> List<Change> {
  claim result.sum(change => change.cents) == @end - @start

  var changes = List<Change>()
  for at, leg in @legs {
    invariant changes.sum(change => change.cents) == @legs[..at].sum(done => done.cents)

    changes.extend(leg.changes)
  }

  changes
}

fn legs_of(changes: [Change]) -> List<Leg> {
  claim result.sum(leg => leg.cents) == changes.sum(change => change.cents)

  var legs = List<Leg>()
  for at, reason in Reason.all {
    invariant legs.sum(done => done.cents) == sum_of_first_reasons(changes, at)

    proof next_reason_adds(changes, reason)
    leg = leg_for(reason, changes)
    if reason.is_main or not leg.changes.is_empty() { legs.push(leg) }
  }

  legs
}

fn leg_for(reason: Reason, all: [Change]) -> Leg {
  claim result.cents == all.filter(change => change.reason == reason).sum(change => change.cents)

  changes = all.filter(change => change.reason == reason).sorted_by(change => -change.cents.abs())
  Leg { reason, cents: changes.sum(change => change.cents), changes }
}

spec fn sum_of_first_reasons(changes: [Change], count: Int) -> Int {
  changes.sum(change => if Int(change.reason) < count { change.cents } else { 0 })
}

proof fn next_reason_adds(changes: [Change], reason: Reason) {
  claim sum_of_first_reasons(changes, Int(reason) + 1) - sum_of_first_reasons(changes, Int(reason))
    == changes.filter(change => change.reason == reason).sum(change => change.cents)
}
