import ./examples { a_deal, day, q1, q2 }
import ./stage { usual_odds }

test "a deal is weighted by its stage's odds" {
  values = Stage.all.map(stage => a_deal("Mill", stage, 1_000_00).weighted(usual_odds))
  expect values == [100_00, 250_00, 500_00, 750_00, 1_000_00, 0]
}

test "half a cent rounds up, and less rounds down" {
  expect a_deal("Mill", :proposal, 101).weighted(usual_odds) == 51
  expect a_deal("Mill", :qualified, 101).weighted(usual_odds) == 25
}

test "a quarter runs to its last day" {
  expect a_deal("Mill", :lead, 1, closes: "2027-03-31").quarter() == q1
  expect a_deal("Mill", :lead, 1, closes: "2027-04-01").quarter() == q2
  expect q2.last_day() == day("2027-06-30")
  expect Quarter.of(day("2026-12-31")) < q1
  expect Quarter.of(day("9999-12-31")).label() == "Q4 9999"
}

test "only an open deal can be overdue, and not on its closing day" {
  expect a_deal("Mill", :lead, 1).is_overdue(day("2027-03-16"))
  expect not a_deal("Mill", :lead, 1).is_overdue(day("2027-03-15"))
  expect not a_deal("Mill", each(Stage.won, Stage.lost), 1).is_overdue(day("2027-03-16"))
}
