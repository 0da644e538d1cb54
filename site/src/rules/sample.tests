import ./bridge { Bridge }
import ./examples { day }
import ./forecast { Scope }
import ./slipping
import ./standing { gap_of }

test "on any day, the sample's last week shows every main reason and two slipping deals" {
  for today in day("2027-12-20").through(day("2028-04-10")) {
    sample = Sample(today)
    last = sample.reviews.last() else panic("the sample has reviews")
    expect last.day < today and last.day.weekday() == 1

    bridge = Bridge(last.pipeline, sample.pipeline, Scope { quarter: Quarter.of(today) })
    expect bridge.legs.all(leg => leg.reason.is_main and leg.cents != 0)

    history = sample.reviews.map(review => review.pipeline) + [sample.pipeline]
    expect slipping.flagged(history).map(trail => (trail.deal.name, trail.slips()))
      == [("Cobalt Freight", 3), ("Granite Insurance", 2)]
  }
}

test "on any day, the sample has someone who's short and someone who's over" {
  for today in day("2027-12-20").through(day("2028-04-10")) {
    (pipeline, quarter) = (Sample(today).pipeline, Quarter.of(today))
    gaps = pipeline.owners().filter_map(owner => gap_of(pipeline, Scope { quarter, owner }))
    expect gaps.size == 4 and gaps.any(gap => gap < 0) and gaps.any(gap => gap > 0)
  }
}
