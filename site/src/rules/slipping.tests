import ./examples { a_deal, pipeline_of }
import ./stage { Stage }

// A review for each day of March that's given, at which the mill was to close on that day.
fn promises(days: [Int]) -> List<Pipeline> {
  days.map(day => pipeline_of([a_deal("Mill", :lead, 1, closes: "2027-03-{day.zero_pad(2)}")]))
}

test "a deal is flagged at its second slip" {
  expect flagged(promises([1, 8, 8])).is_empty()
  [trail] = flagged(promises([1, 8, 8, 9])) else panic("one deal is flagged")
  expect trail.slips() == 2 and trail.dates.map(date => date.day) == [1, 8, 9]
}

test "an earlier date isn't a slip, and doesn't cancel one" {
  expect flagged(promises([9, 8, 1, 2])).is_empty()
  expect flagged(promises([1, 8, 2, 9])).map(trail => trail.slips()) == [2]
}

test "a deal that's closed or deleted is no longer flagged" {
  closed = pipeline_of([a_deal("Mill", each(Stage.won, Stage.lost), 1)])
  expect flagged(promises([1, 8, 9]) + [closed]).is_empty()
  expect flagged(promises([1, 8, 9]) + [Pipeline()]).is_empty()
  expect flagged([]).is_empty()
}
