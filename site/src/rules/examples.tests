// Short ways for tests to write their data.
import time { Date }
import ./deal { Amount, Deal }
import ./pipeline { Pipeline }
import ./quarter { Quarter }
import ./stage { Stage }

pub const q1 = Quarter { year: 2027, number: 1 }
pub const q2 = Quarter { year: 2027, number: 2 }

pub fn day(text: Str) -> Date { Date.parse(text) else panic("that isn't a date") }

// The deal's name is also its id.
pub fn a_deal(
  name: Str,
  stage: Stage,
  amount: Amount,
  closes: Str = "2027-03-15",
  owner: Str = "Ana",
) -> Deal {
  Deal { id: name, name, owner, stage, amount, closes: day(closes) }
}

pub fn pipeline_of(deals: [Deal]) -> Pipeline {
  var pipeline = Pipeline()
  for deal in deals { pipeline.put(deal) }
  pipeline
}
