import ./deal { Amount }
import ./examples { a_deal, five_deals_and_quotas, pipeline_of, q1, q2, with_quotas }

fn figures(pipeline: Pipeline, owner: Text?) -> (i128?, Cents?, Coverage?) {
  standing = Standing(pipeline, Scope { quarter: q1, owner })
  (standing.attainment(), standing.gap, standing.coverage())
}

fn with_anas(quota: Amount?) -> Pipeline {
  with_quotas(five_deals_and_quotas(), q1, [("Ana", quota)])
}

test "attainment and coverage are rounded down, and a quota is made at its last cent" {
  expect figures(with_anas(100_000_00), "Ana") == (30, -30_000_00, :tenths(11))
  expect figures(with_anas(70_000_00), "Ana") == (42, 0, :tenths(20))
  expect figures(with_anas(30_000_01), "Ana") == (99, 39_999_99, :tenths(80_000_000))
  expect figures(with_anas(30_000_00), "Ana") == (100, 40_000_00, :made)
  expect figures(with_anas(0), "Ana") == (none, 70_000_00, :made)
  expect figures(with_anas(none), "Ana") == (none, none, none)
}

test "the team's quota is its people's, and everyone's deals count toward it" {
  expect figures(with_anas(100_000_00), none) == (25, -49_000_00, :tenths(10))
  expect figures(with_anas(none), none) == (150, 51_000_00, :made)
  for scope in [Scope { quarter: q2 }, Scope {}, Scope { owner: "Bo" }] {
    expect quota_of(five_deals_and_quotas(), scope) is none
  }
}

test "the largest deals against the smallest quota don't overflow" {
  wins = pipeline_of(List.filled_by(1_000, at => a_deal("{at}", :won, 99_999_999_999_999)))
  expect figures(with_quotas(wins, q1, [("Ana", 1)]), none).0 == 9_999_999_999_999_900_000
}

test "a quarter's people have a quota or a deal that counts, and are in order of name" {
  deals = pipeline_of([
    a_deal("Mill", :lead, 0, owner: "Zed"),
    a_deal("Dock", :lost, 5, owner: "Bo"),
    a_deal("Farm", :won, 5, owner: "de Vries"),
    a_deal("Quay", :won, 5, closes: "2027-04-01", owner: "Cy"),
  ])
  pipeline = with_quotas(with_quotas(deals, q2, [("Bo", 1)]), q1, [("Zed", 1), ("Émile", 0)])
  expect people_in([pipeline], Scope { quarter: q1 }) == ["de Vries", "Émile", "Zed"]
}
