import ./examples { a_deal, pipeline_of }

fn three_leads() -> Pipeline {
  pipeline_of([a_deal("A", :lead, 1), a_deal("B", :lead, 2), a_deal("C", :lead, 3)])
}

fn order(pipeline: Pipeline) -> Text { pipeline.deals.map(deal => deal.name).join("") }

test "putting a deal again replaces it where it is" {
  var pipeline = three_leads()
  pipeline.put(a_deal("B", :won, 9))
  expect order(pipeline) == "ABC"
  expect pipeline.find("B") == a_deal("B", :won, 9)
}

test "a moved deal lands ahead of its neighbor, or last" {
  var pipeline = three_leads()
  pipeline.move("C", :proposal, "A")
  expect order(pipeline) == "CAB" and pipeline.find("C")?.stage == Stage.proposal
  pipeline.move("A", :lead, none)
  expect order(pipeline) == "CBA"
  pipeline.move("C", :lead, "gone")
  expect order(pipeline) == "BAC"
}

test "a deal that has gone can't be moved or removed again" {
  var pipeline = three_leads()
  pipeline.remove("B")
  pipeline.remove("B")
  pipeline.move("B", :won, none)
  expect order(pipeline) == "AC"
}

test "saved text that has a deal twice isn't read" {
  saved = json.encode(three_leads())
  expect json.try_decode<Pipeline>(saved) == three_leads()
  expect json.try_decode<Pipeline>(saved.replace(`"id":"B"`, `"id":"A"`)) is none
}
