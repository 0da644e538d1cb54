import ./examples { a_deal, day, pipeline_of }
import ./forecast { Scope, total }

test "a snapshot keeps its own deals and odds" {
  var pipeline = pipeline_of([a_deal("Mill", :proposal, 1_000_00)])
  snapshot = Snapshot("first", day("2027-03-01").start_of_day(), "", pipeline)
  pipeline.put(a_deal("Mill", :proposal, 3_000_00))
  pipeline.set_odds(:proposal, 90)
  expect total(pipeline, Scope {}) == 2_700_00
  expect total(snapshot.pipeline, Scope {}) == 500_00
}

test "a saved snapshot reads back as it was" (pipeline: Pipeline, note: Text) {
  snapshot = Snapshot("first", day("2027-03-01").start_of_day(), note, pipeline)
  expect json.try_decode<Snapshot>(json.encode(snapshot)) == snapshot
}
