import ./examples { a_deal, pipeline_of, q1, q2 }
import ./quarter { Quarter }

const mill = a_deal("Mill", :proposal, 1_000_00)

fn listed(
  before: [Deal],
  after: [Deal],
  scope: Scope = Scope { quarter: q1 },
) -> List<(Reason, Cents)> {
  between(pipeline_of(before), pipeline_of(after), scope)
    .map(change => (change.reason, change.cents))
}

test "each kind of edit has its own reason" {
  expect listed([], [mill]) == [(:new, 500_00)]
  expect listed([mill], []) == [(:deleted, -500_00)]
  expect listed([mill], [Deal { ..mill, stage: :negotiation }]) == [(:advanced, 250_00)]
  expect listed([mill], [Deal { ..mill, stage: :lead }]) == [(:moved_back, -400_00)]
  expect listed([mill], [Deal { ..mill, stage: :won }]) == [(:won, 500_00)]
  expect listed([mill], [Deal { ..mill, stage: :lost }]) == [(:lost, -500_00)]
  expect listed([mill], [Deal { ..mill, amount: 800_00 }]) == [(:resized, -100_00)]
  expect listed([Deal { ..mill, stage: :lost }], [mill]) == [(:reopened, 500_00)]
  expect listed([Deal { ..mill, stage: :won }], [mill]) == [(:reopened, -500_00)]
}

test "a deal that leaves a quarter takes its old value, and its other changes go with it" {
  later = a_deal("Mill", :negotiation, 2_000_00, closes: "2027-04-01")
  expect listed([mill], [later]) == [(:postponed, -500_00)]
  expect listed([mill], [later], scope: Scope { quarter: q2 })
    == [(:postponed, 500_00), (:resized, 500_00), (:advanced, 500_00)]
  expect listed([mill], [later], scope: Scope {})
    == [(:postponed, 0), (:resized, 500_00), (:advanced, 500_00)]
  expect listed([later], [mill], scope: Scope { quarter: q2 }) == [(:pulled_in, -1_500_00)]
}

test "a postponement within the quarter is listed, and moves no money" {
  expect listed([mill], [a_deal("Mill", :proposal, 1_000_00, closes: "2027-03-31")])
    == [(:postponed, 0)]
}

test "a lost deal has one line, whatever else was edited" {
  lost = a_deal("Mill", :lost, 5_00, closes: "2027-04-01", owner: "Bo")
  expect listed([mill], [lost]) == [(:lost, -500_00)]
  expect listed([mill], [lost], scope: Scope { quarter: q2 }).is_empty()
  expect listed([Deal { ..mill, stage: :lost }], [lost], scope: Scope {}).is_empty()
  expect listed([], [lost], scope: Scope {}) == [(:lost, 0)]
}

test "a new deal has one line, and only for its own quarter and salesperson" {
  (stage, reason, cents): (Stage, Reason, Cents) =
    each((:lead, :new, 100_00), (:won, :won, 1_000_00), (:lost, :lost, 0))
  quarter: Quarter? = each(none, q1, q2)
  owner: Text? = each(none, "Ana", "Bo")
  lines = listed([], [Deal { ..mill, stage }], scope: Scope { quarter, owner })
  if quarter == q2 or owner == "Bo" {
    expect lines.is_empty()
  } else {
    expect lines == [(reason, cents)]
  }
}

test "a reassigned deal moves from one salesperson's forecast to the other's" {
  handed_over = Deal { ..mill, owner: "Bo" }
  expect listed([mill], [handed_over], scope: Scope { owner: "Ana" }) == [(:reassigned, -500_00)]
  expect listed([mill], [handed_over], scope: Scope { owner: "Bo" }) == [(:reassigned, 500_00)]
}

test "new odds are a change only for the deals in that stage" {
  before = pipeline_of([mill, a_deal("Dock", :lead, 100_00)])
  var after = copy before
  after.set_odds(:proposal, 40)
  changes = between(before, after, Scope {})
  expect changes.map(change => (change.reason, change.cents)) == [(:odds_changed, -100_00)]
}

test "renaming or reordering deals changes nothing" {
  dock = a_deal("Dock", :lead, 100_00)
  expect listed([mill, dock], [dock, Deal { ..mill, name: "Old Mill" }]).is_empty()
}

test "odd cents aren't lost to rounding" {
  // The value goes from 0.25 to 0.26 by the amount, and then to 0.77 by the stage.
  expect listed([a_deal("Pin", :qualified, 1_01)], [a_deal("Pin", :negotiation, 1_02)])
    == [(:resized, 1), (:advanced, 51)]
}

test "a pipeline that hasn't changed has no changes" (deals: List<Deal>) {
  expect listed(deals, deals, scope: Scope {}).is_empty()
}
