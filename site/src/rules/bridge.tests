import ./examples { a_deal, pipeline_of, q1, q2 }
import ./stage { Percent, Stage }

test "a bridge has the main reasons and any others that occur, with the largest change first" {
  before = pipeline_of([a_deal("Mill", :proposal, 1_000_00), a_deal("Dock", :lead, 500_00)])
  after = pipeline_of([
    a_deal("Mill", :won, 1_000_00), a_deal("Farm", :lead, 100_00), a_deal("Mine", :lead, 900_00),
  ])
  bridge = Bridge(before, after, Scope {})
  expect (bridge.start, bridge.end, bridge.difference()) == (550_00, 1_100_00, 550_00)
  expect bridge.legs.map(leg => "{leg.reason.name} {leg.cents / 100}")
    == ["new 100", "advanced 0", "resized 0", "postponed 0", "won 500", "lost 0", "deleted -50"]
  expect bridge.changes().map(change => change.now.deal.name) == ["Mine", "Farm", "Mill", "Dock"]
}

// There are few names, dates and owners here, so that two generated pipelines have much in common.
data Sketch { name: Int where 0 <= it < 5, stage: Stage, amount: u16, is_late: Bool, is_bos: Bool }

fn sketched(sketches: [Sketch]) -> Pipeline {
  pipeline_of(sketches.map(sketch => {
    closes = if sketch.is_late { "2027-04-01" } else { "2027-03-31" }
    owner = if sketch.is_bos { "Bo" } else { "Ana" }
    a_deal("{sketch.name}", sketch.stage, sketch.amount, closes: closes, owner: owner)
  }))
}

test "a reason's subtotals for each quarter and person add up to the team's" (
  earlier: List<Sketch>,
  later: List<Sketch>,
  chance: Percent,
) {
  before = sketched(earlier)
  var after = sketched(later)
  after.set_odds(:proposal, chance)
  scopes = [q1, q2].flat_map(quarter => ["Ana", "Bo"].map(owner => Scope { quarter, owner }))
  parts = scopes.flat_map(scope => Bridge(before, after, scope).legs)
  for leg in Bridge(before, after, Scope {}).legs {
    expect parts.filter(part => part.reason == leg.reason).sum(part => part.cents) == leg.cents
  }
}
