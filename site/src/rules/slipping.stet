// Finds the deals whose closing date keeps being put off.
import time { Date }
import ./deal { Deal }
import ./forecast { Scope }
import ./pipeline { Pipeline }

// One postponement is bad luck, and a second is a pattern.
const slips_to_flag = 2

// A deal as it last stood, with each closing date that it has been given, from the first.
pub data Trail { deal: Deal, dates: List<Date> }

pub fn Trail.slips(self) -> Int {
  claim result == postponements(@dates)

  var slips = 0
  for at in 1..@dates.size {
    invariant slips == postponements(@dates[..min(at, @dates.size)])

    if @dates[at] > @dates[at - 1] { slips += 1 }
  }

  slips
}

// A deal that has slipped out of a quarter is still part of that quarter's story.
pub fn Trail.touches(self, scope: Scope) -> Bool {
  @dates.any(closes => scope.covers(Deal { ..@deal, closes }))
}

// `history` is the pipeline at each review, from the oldest. This returns the open deals in the
// last one that have slipped at two or more of them, from the one that has slipped most.
pub fn flagged(history: [Pipeline]) -> List<Trail> {
  claim is_permutation(
    result.map(trail => trail.deal),
    latest_deals(history).filter(deal => keeps_slipping(deal, history)),
  )
  claim every trail in result {
    postponements(trail.dates) == postponements(closing_dates(trail.deal.id, history))
  }

  latest = history.last() else return []
  promised = dates_promised(history)
  var trails = List<Trail>()
  for at, deal in latest.deals {
    invariant trails.map(trail => trail.deal)
      == latest.deals[..at].filter(done => keeps_slipping(done, history))

    trail = Trail { deal, dates: promised.get(deal.id) else panic("every deal has a date") }
    if deal.stage.is_open() and trail.slips() >= slips_to_flag { trails.push(trail) }
  }

  trails.sorted_by(trail => -trail.slips())
}

spec fn latest_deals(history: [Pipeline]) -> [Deal] {
  latest = history.last() else return []
  latest.deals
}

spec fn keeps_slipping(deal: Deal, history: [Pipeline]) -> Bool {
  deal.stage != :won and deal.stage != :lost and postponements(closing_dates(deal.id, history)) >= 2
}

// A deal's closing date at each review that has the deal.
spec fn closing_dates(id: Str, history: [Pipeline]) -> [Date] {
  history.flat_map(pipeline => dates_among(id, pipeline.deals))
}

spec fn dates_among(id: Str, deals: [Deal]) -> [Date] {
  deals.filter(deal => deal.id == id).map(deal => deal.closes)
}

// How many of these dates are later than the one before.
spec fn postponements(dates: [Date]) -> Int {
  if dates.size < 2 { return 0 }
  last = dates.size - 1
  postponements(dates[..last]) + if dates[last] > dates[last - 1] { 1 } else { 0 }
}

// A trail leaves out a date that's the same as the one before, which loses no slip.
spec fn stands_for(kept: List<Date>?, dates: [Date]) -> Bool {
  trail = kept else return dates.is_empty()
  trail.last() == dates.last() and postponements(trail) == postponements(dates)
}

fn dates_promised(history: [Pipeline]) -> Map<Text, List<Date>> {
  claim every id: Text { stands_for(result.get(id), closing_dates(id, history)) }

  var promised = Map<Text, List<Date>>()
  for review, pipeline in history {
    invariant every id: Text {
      stands_for(promised.get(id), closing_dates(id, history[..review]))
    }

    for at, deal in pipeline.deals {
      invariant every id: Text {
        stands_for(
          promised.get(id),
          closing_dates(id, history[..review]) + dates_among(id, pipeline.deals[..at]),
        )
      }

      edit dates = promised.get_or_insert(deal.id, [])
      if dates.last() != deal.closes { dates.push(deal.closes) }
    }
  }

  promised
}
