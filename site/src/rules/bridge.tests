import ./deal { Deal }
import ./examples { a_deal, pipeline_of, q1, q2 }
import ./stage { Odds, Percent, Stage }

test "a bridge has the main reasons and any others that occur, with the largest change first" {
  before = pipeline_of([a_deal("Mill", :proposal, 1_000_00), a_deal("Dock", :lead, 500_00)])
  after = pipeline_of([
    a_deal("Mill", :won, 1_000_00), a_deal("Farm", :lead, 100_00), a_deal("Mine", :lead, 900_00),
  ])
  bridge = Bridge(before, after, Scope {})
  expect (bridge.start, bridge.end, bridge.difference()) == (550_00, 1_100_00, 550_00)
  expect bridge.legs.map(leg => "{leg.reason.name} {leg.cents / 100}")
    == ["new 100", "advanced 0", "resized 0", "postponed 0", "won 500", "lost 0", "deleted -50"]
  expect bridge.changes().map(change => change.now.deal.name) == ["Mine", "Farm", "Mill", "Dock"]
}

// There are few names, dates and owners here, so that two generated pipelines have much in common.
data Sketch { name: Int where 0 <= it < 5, stage: Stage, amount: u16, is_late: Bool, is_bos: Bool }

fn sketched(sketches: [Sketch]) -> Pipeline {
  pipeline_of(sketches.map(sketch => {
    closes = if sketch.is_late { "2027-04-01" } else { "2027-03-31" }
    owner = if sketch.is_bos { "Bo" } else { "Ana" }
    a_deal("{sketch.name}", sketch.stage, sketch.amount, closes: closes, owner: owner)
  }))
}

test "a reason's subtotals for each quarter and person add up to the team's" (
  earlier: List<Sketch>,
  later: List<Sketch>,
  chance: Percent,
) {
  before = sketched(earlier)
  var after = sketched(later)
  after.set_odds(:proposal, chance)
  scopes = [q1, q2].flat_map(quarter => ["Ana", "Bo"].map(owner => Scope { quarter, owner }))
  parts = scopes.flat_map(scope => Bridge(before, after, scope).legs)
  for leg in Bridge(before, after, Scope {}).legs {
    expect parts.filter(part => part.reason == leg.reason).sum(part => part.cents) == leg.cents
  }
}

// What follows is a plain model of README.md's rules for sharing a deal's difference among reasons.
// It only knows the quarters of one year.
fn plain_value(deal: Deal, odds: Odds, scope: Scope) -> Int {
  if scope.owner is some(owner) and owner != deal.owner { return 0 }
  if scope.quarter is some(quarter) and quarter.number != deal.closes.month.ceil_div(3) { return 0 }
  chances: List<Int> = [odds.lead, odds.qualified, odds.proposal, odds.negotiation, 100, 0]
  (deal.amount * chances[Int(deal.stage)] + 50) / 100
}

fn plain_lines(id: Str, before: Pipeline, after: Pipeline, scope: Scope) -> List<(Reason, Int)> {
  start = before.find(id).map(deal => plain_value(deal, before.odds, scope)) else 0
  now = after.find(id) else return [(:deleted, -start)]
  end = plain_value(now, after.odds, scope)
  if now.stage == :lost { return [(:lost, -start)] }
  was = before.find(id) else return [(if now.stage == :won { :won } else { :new }, end)]

  levels = [
    Deal { ..was, owner: now.owner },
    Deal { ..was, owner: now.owner, closes: now.closes },
    Deal { ..now, stage: was.stage },
    now,
  ].map(deal => plain_value(deal, before.odds, scope))
  stage_reason: Reason = match (was.stage, now.stage) {
    (_, :won) => :won
    (:won | :lost, _) => :reopened
    else => if Int(now.stage) > Int(was.stage) { :advanced } else { :moved_back }
  }

  [
    (:reassigned, levels[0] - start),
    (if now.closes > was.closes { :postponed } else { :pulled_in }, levels[1] - levels[0]),
    (:resized, levels[2] - levels[1]),
    (stage_reason, levels[3] - levels[2]),
    (:odds_changed, end - levels[3]),
  ]
}

test "each deal's difference is shared among its reasons as a plain model shares it" (
  earlier: List<Sketch>,
  later: List<Sketch>,
  new_odds: List<(Stage, Percent)>,
) {
  before = sketched(earlier)
  var after = sketched(later)
  for (stage, chance) in new_odds { after.set_odds(stage, chance) }
  for scope in [
    Scope {},
    Scope { quarter: q1 },
    Scope { owner: "Ana" },
    Scope { quarter: q2, owner: "Bo" },
  ] {
    moves = Bridge(before, after, scope).changes().filter(change => change.cents != 0)
    for deal in before.deals + after.deals {
      listed = moves.filter(change => change.now.deal.id == deal.id)
      modeled = plain_lines(deal.id, before, after, scope).filter(line => line.1 != 0)
      expect listed.map(change => (change.reason, change.cents))
        == modeled.sorted_by(line => Int(line.0))
    }
  }
}
