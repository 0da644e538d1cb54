// Short ways for tests to write their data.
import time { Date }
import ./deal { Amount, Deal }
import ./pipeline { Pipeline }
import ./quarter { Quarter }
import ./quota { Seat }
import ./stage { Stage }

pub const q1 = Quarter { year: 2027, number: 1 }
pub const q2 = Quarter { year: 2027, number: 2 }

pub const heading = "Name,Salesperson,Stage,Amount,Closing date"

pub fn day(text: Str) -> Date { Date.parse(text) else panic("that isn't a date") }

// The deal's name is also its id.
pub fn a_deal(
  name: Str,
  stage: Stage,
  amount: Amount,
  closes: Str = "2027-03-15",
  owner: Str = "Ana",
) -> Deal {
  Deal { id: name, name, owner, stage, amount, closes: day(closes) }
}

pub fn pipeline_of(deals: [Deal]) -> Pipeline {
  var pipeline = Pipeline()
  for deal in deals { pipeline.put(deal) }
  pipeline
}

pub fn with_quotas(
  take pipeline: Pipeline,
  quarter: Quarter,
  quotas: [(Str, Amount?)],
) -> Pipeline {
  for (owner, amount) in quotas { pipeline.set_quota(Seat { owner, quarter }, amount) }
  pipeline
}

pub fn renamed(take pipeline: Pipeline, from: Str, to: Str) -> Pipeline {
  pipeline.rename(from, to, [])
  pipeline
}

// This is the usual board.
// In Q1, Ana is forecast at 40,000 + 30,000 and Bo at $1,000. In Q2, Bo is at $15,000.
pub fn five_deals() -> Pipeline {
  pipeline_of([
    a_deal("Acme", :proposal, 80_000_00),
    a_deal("Birch", :won, 30_000_00, closes: "2027-02-10"),
    a_deal("Dock", :lead, 10_000_00, closes: "2027-03-20", owner: "Bo"),
    a_deal("Elm", :lost, 50_000_00, closes: "2027-03-10", owner: "Bo"),
    a_deal("Fir", :negotiation, 20_000_00, closes: "2027-04-05", owner: "Bo"),
  ])
}

// Q1 is forecast at $71,000, against quotas of $120,000.
pub fn five_deals_and_quotas() -> Pipeline {
  with_quotas(five_deals(), q1, [("Ana", 100_000_00), ("Bo", 20_000_00)])
}

// Ana is $30,000 short in Q1. Bo is $19,000 short in Q1, and $25,000 in Q2.
pub fn two_quarters_of_quotas() -> Pipeline {
  with_quotas(five_deals_and_quotas(), q2, [("Bo", 40_000_00)])
}

// This board is for reading figures back. It has half a cent to round, and a deal on each side of
// Q1's end. Q1 is forecast at 5,000.01 + 2,000 + 3,500 = $10,500.01, and Q2 at $6,000.
pub fn edge_deals() -> Pipeline {
  pipeline_of([
    a_deal("Mill", :proposal, 10_000_01),
    a_deal("Yard", :lead, 20_000_00, closes: "2027-03-31", owner: "Bo"),
    a_deal("Farm", :won, 3_500_00, closes: "2027-02-10"),
    a_deal("Mine", :lost, 50_000_00, owner: "Bo"),
    a_deal("Quay", :negotiation, 8_000_00, closes: "2027-04-01", owner: "Bo"),
  ])
}
