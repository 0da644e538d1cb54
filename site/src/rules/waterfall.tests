import ./deal { Deal }
import ./examples { a_deal, pipeline_of, q2 }
import ./forecast { Scope }

fn laid_out(before: [Deal], after: [Deal], scope: Scope = Scope {}) -> Waterfall {
  Waterfall(Bridge(pipeline_of(before), pipeline_of(after), scope))
}

test "a small change to a large forecast gets most of the axis" {
  chart = laid_out([a_deal("Mill", :won, 100_000_00)], [a_deal("Mill", :won, 103_000_00)])
  expect chart.floor == 98_000_00
  expect chart.start == Bar { from: 0.0, to: 40.0 } and chart.end == Bar { from: 0.0, to: 100.0 }
  expect chart.legs[2] == Bar { from: 40.0, to: 100.0 }
}

test "the axis has room for a running total that dips under zero" {
  // The deal comes into Q2 at $400, but the $100 that it shrank by is drawn first.
  chart = laid_out(
    [a_deal("Mill", :won, 400_00)],
    [a_deal("Mill", :won, 300_00, closes: "2027-04-01")],
    scope: Scope { quarter: q2 },
  )
  expect chart.legs[2..4] == [Bar { from: 25.0, to: 0.0 }, Bar { from: 0.0, to: 100.0 }]
  expect chart.end == Bar { from: 25.0, to: 100.0 }
}

test "every bar is on the axis, and the last leg meets the end" (
  before: List<Deal>,
  after: List<Deal>,
) {
  chart = laid_out(before, after)
  expect chart.legs.all(bar => 0.0 <= bar.from <= 100.0 and 0.0 <= bar.to <= 100.0)
  expect chart.legs.last()?.to == chart.end.to
}
