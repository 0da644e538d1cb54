import ./examples { a_deal, pipeline_of, q1, q2 }

fn three_leads() -> Pipeline {
  pipeline_of([a_deal("A", :lead, 1), a_deal("B", :lead, 2), a_deal("C", :lead, 3)])
}

fn order(pipeline: Pipeline) -> Text { pipeline.deals.map(deal => deal.name).join("") }

test "putting a deal again replaces it where it is" {
  var pipeline = three_leads()
  pipeline.put(a_deal("B", :won, 9))
  expect order(pipeline) == "ABC"
  expect pipeline.find("B") == a_deal("B", :won, 9)
}

test "a moved deal lands ahead of its neighbor, or last" {
  var pipeline = three_leads()
  pipeline.move("C", :proposal, "A")
  expect order(pipeline) == "CAB" and pipeline.find("C")?.stage == Stage.proposal
  pipeline.move("A", :lead, none)
  expect order(pipeline) == "CBA"
  pipeline.move("C", :lead, "gone")
  expect order(pipeline) == "BAC"
}

test "a deal that has gone can't be moved or removed again" {
  var pipeline = three_leads()
  pipeline.remove("B")
  pipeline.remove("B")
  pipeline.move("B", :won, none)
  expect order(pipeline) == "AC"
}

test "saved text that has a deal twice isn't read" {
  saved = json.encode(three_leads())
  expect json.try_decode<Pipeline>(saved) == three_leads()
  expect json.try_decode<Pipeline>(saved.replace(`"id":"B"`, `"id":"A"`)) is none
}

fn seat(owner: Str, quarter: Quarter) -> Seat { Seat { owner, quarter } }

test "a quota is set, changed and cleared, and someone who has one is a salesperson" {
  var pipeline = three_leads()
  for amount in [5, 0] {
    pipeline.set_quota(seat("Cy", q1), amount)
    expect pipeline.quotas.into_list() == [(seat("Cy", q1), amount)]
    expect pipeline.owners() == ["Ana", "Cy"]
  }

  pipeline.set_quota(seat("Cy", q1), none)
  expect pipeline == three_leads()
}

test "copying fills in just the missing quotas, and $0 isn't missing" {
  var pipeline = Pipeline()
  for (owner, amount) in [("Ana", 1), ("Bo", 2), ("Cy", 0)] {
    pipeline.set_quota(seat(owner, q1), amount)
  }

  pipeline.set_quota(seat("Bo", q2), 0)
  pipeline.set_quota(seat("Di", Quarter { year: 2026, number: 1 }), 4)
  pipeline.copy_quotas(q1, q2)
  expect ["Ana", "Bo", "Cy", "Di"].map(owner => pipeline.quotas.get(seat(owner, q2)))
    == [some(1), some(0), some(0), none]
}

test "quotas read back, and text from before there were any has none" {
  older = `{"deals":[],"odds":{"lead":10,"qualified":25,"proposal":50,"negotiation":75}}`
  expect json.try_decode<Pipeline>(older) == Pipeline()

  var pipeline = Pipeline()
  pipeline.set_quota(seat("Ana", q1), 700)
  pipeline.set_quota(seat("Bo", q1), 0)
  saved = json.encode(pipeline)
  expect json.try_decode<Pipeline>(saved) == pipeline
  for (good, bad) in [("700", "-700"), (`"number":1`, `"number":5`), ("Bo", "Ana")] {
    expect json.try_decode<Pipeline>(saved.replace(good, bad)) is none
  }
}
