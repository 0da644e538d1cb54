// A bridge leads from one forecast to another, with a leg for each reason that it moved. It has
// every figure that the page shows about a comparison.
import ./changes {
  Change, Reason, between, is_believable, is_borne_out, listed_for, newly_closed, outcomes_listed,
  worth_of,
}
import ./deal { Cents }
import ./forecast { Scope, total, worth }
import ./pipeline { Pipeline }

// The changes that have one reason, from the largest, and their subtotal.
pub type Leg {
  pub readonly reason: Reason,
  pub readonly changes: List<Change>,
  pub readonly cents: Cents,
}
  claim @cents == @changes.sum(change => change.cents)
  claim every change in @changes { change.reason == @reason }

pub type Bridge { pub readonly start: Cents, pub readonly legs: List<Leg>, pub readonly end: Cents }
  claim @start + @legs.sum(leg => leg.cents) == @end
  // No reason has two legs, so a leg has every change that has its reason.
  claim every at in 1..@legs.size { Int(@legs[at - 1].reason) < Int(@legs[at].reason) }

spec fn lines_in(legs: [Leg]) -> [Change] { legs.flat_map(leg => leg.changes) }

pub fn Bridge.new(before: Pipeline, after: Pipeline, scope: Scope) -> Bridge {
  claim result.start == worth(before.deals, before.odds, scope)
  claim result.end == worth(after.deals, after.odds, scope)

  // The legs have just the changes of `between`, so what's proved of those is true of what's shown.
  claim is_permutation(lines_in(result.legs), between(before, after, scope))
  claim every change in lines_in(result.legs) { is_believable(change) }
  claim every change in lines_in(result.legs) { is_borne_out(change, before, after) }
  claim every id: Text {
    listed_for(id, lines_in(result.legs))
      == worth_of(id, after.deals, after.odds, scope)
        - worth_of(id, before.deals, before.odds, scope)
  }

  claim if scope == Scope {} {
    every id: Text {
      outcomes_listed(id, lines_in(result.legs)) == newly_closed(id, before.deals, after.deals)
    }
  }

  Bridge {
    start: total(before, scope),
    legs: legs_of(between(before, after, scope)),
    end: total(after, scope),
  }
}

pub fn Bridge.difference(self) -> Cents { @end - @start }

pub fn Bridge.changes(self) -> List<Change> {
  claim result.sum(change => change.cents) == @end - @start
  claim result == lines_in(@legs)

  var changes = List<Change>()
  for at, leg in @legs {
    invariant changes.sum(change => change.cents) == @legs[..at].sum(done => done.cents)

    changes.extend(leg.changes)
  }

  changes
}

fn legs_of(changes: [Change]) -> List<Leg> {
  claim result.sum(leg => leg.cents) == changes.sum(change => change.cents)
  claim is_permutation(lines_in(result), changes)
  claim every at in 1..result.size { Int(result[at - 1].reason) < Int(result[at].reason) }

  var legs = List<Leg>()
  for at, reason in Reason.all {
    invariant legs.sum(done => done.cents) == sum_of_first_reasons(changes, at)
    invariant is_permutation(lines_in(legs), with_first_reasons(changes, at))

    proof next_reason_adds(changes, reason)
    leg = leg_for(reason, changes)
    if reason.is_main or not leg.changes.is_empty() { legs.push(leg) }
  }

  legs
}

fn leg_for(reason: Reason, all: [Change]) -> Leg {
  claim result.cents == all.filter(change => change.reason == reason).sum(change => change.cents)
  claim result.reason == reason
  claim is_permutation(result.changes, all.filter(change => change.reason == reason))

  changes = all.filter(change => change.reason == reason).sorted_by(change => -change.cents.abs())
  Leg { reason, cents: changes.sum(change => change.cents), changes }
}

spec fn sum_of_first_reasons(changes: [Change], count: Int) -> Int {
  changes.sum(change => if Int(change.reason) < count { change.cents } else { 0 })
}

proof fn next_reason_adds(changes: [Change], reason: Reason) {
  claim sum_of_first_reasons(changes, Int(reason) + 1) - sum_of_first_reasons(changes, Int(reason))
    == changes.filter(change => change.reason == reason).sum(change => change.cents)
}

spec fn with_first_reasons(changes: [Change], count: Int) -> [Change] {
  changes.filter(change => Int(change.reason) < count)
}
