import ./examples { a_deal, day, pipeline_of, q1, q2 }
import ./quarter { Quarter }
import ./stage { Stage }

// A review for each day of March that's given, at which the mill was to close on that day.
fn promises(days: [Int]) -> List<Pipeline> {
  days.map(nth => pipeline_of([a_deal("Mill", :lead, 1, closes: "2027-03-{nth.zero_pad(2)}")]))
}

test "a deal is flagged at its second slip" {
  expect flagged(promises([1, 8, 8])).is_empty()
  [trail] = flagged(promises([1, 8, 8, 9])) else panic("one deal is flagged")
  expect trail.slips() == 2 and trail.dates.map(date => date.day) == [1, 8, 9]
}

test "an earlier date isn't a slip, and doesn't cancel one" {
  expect flagged(promises([9, 8, 1, 2])).is_empty()
  expect flagged(promises([1, 8, 2, 9])).map(trail => trail.slips()) == [2]
}

test "a deal that's closed or deleted is no longer flagged" {
  closed = pipeline_of([a_deal("Mill", each(Stage.won, Stage.lost), 1)])
  expect flagged(promises([1, 8, 9]) + [closed]).is_empty()
  expect flagged(promises([1, 8, 9]) + [Pipeline()]).is_empty()
  expect flagged([]).is_empty()
}

test "a deal that's missing from a review keeps its slips" {
  expect flagged(promises([1, 8]) + [Pipeline()] + promises([9])).map(trail => trail.slips()) == [2]
}

test "a slipping deal shows in each quarter that it was promised for, and in no other" {
  dates: List<Date> = [day("2027-03-01"), day("2027-03-31"), day("2027-07-01")]
  trail = Trail { deal: a_deal("Mill", :lead, 1, closes: "2027-07-01"), dates }
  q3 = Quarter { year: 2027, number: 3 }
  expect [q1, q2, q3].map(quarter => trail.touches(Scope { quarter })) == [true, false, true]
}
