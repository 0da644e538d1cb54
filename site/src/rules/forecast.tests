import ./examples { a_deal, pipeline_of, q1, q2 }

fn example() -> Pipeline {
  pipeline_of([
    a_deal("Dock", :lead, 7_000_00, closes: "2027-04-01"),
    a_deal("Mill", :proposal, 1_000_01),
    a_deal("Farm", :won, 300_00, owner: "Bo"),
    a_deal("Mine", :lost, 9_000_00),
    a_deal("Quay", :lost, 9_000_00, closes: "2027-12-01"),
  ])
}

test "the forecast is totaled by quarter and by salesperson" {
  expect total(example(), Scope {}) == 1_500_01
  expect total(example(), Scope { quarter: q1 }) == 800_01
  expect total(example(), Scope { quarter: q2 }) == 700_00
  expect total(example(), Scope { owner: "Ana" }) == 1_200_01
  expect total(example(), Scope { quarter: q2, owner: "Bo" }) == 0
  expect total_at(example(), Scope { quarter: q1 }, :won) == 300_00
}

test "a lost deal is in neither the best case nor the list of quarters" {
  expect best_case(example(), Scope { quarter: q1 }) == 1_300_01
  expect quarters(example()) == [q1, q2]
}

test "an empty pipeline forecasts nothing" {
  expect total(Pipeline(), Scope {}) == 0 and quarters(Pipeline()).is_empty()
}
