// Finds the deals whose closing date keeps being put off.
import time { Date }
import ./deal { Deal }
import ./forecast { Scope }
import ./pipeline { Pipeline }

// One postponement is bad luck, and a second is a pattern.
const slips_to_flag = 2

// A deal as it last stood, with each closing date that it has been given, from the first.
pub data Trail { deal: Deal, dates: List<Date> }

pub fn Trail.slips(self) -> Int {
  var slips = 0
  for at in 1..@dates.size {
    if @dates[at] > @dates[at - 1] { slips += 1 }
  }

  slips
}

// A deal that has slipped out of a quarter is still part of that quarter's story.
pub fn Trail.touches(self, scope: Scope) -> Bool {
  @dates.any(closes => scope.covers(Deal { ..@deal, closes }))
}

// `history` is the pipeline at each review, from the oldest. This returns the open deals in the
// last one that have slipped at two or more of them, from the one that has slipped most.
pub fn flagged(history: [Pipeline]) -> List<Trail> {
  latest = history.last() else return []
  promised = dates_promised(history)
  var trails = List<Trail>()
  for deal in latest.deals {
    trail = Trail { deal, dates: promised.get(deal.id) else panic("every deal has a date") }
    if deal.stage.is_open() and trail.slips() >= slips_to_flag { trails.push(trail) }
  }

  trails.sorted_by(trail => -trail.slips())
}

fn dates_promised(history: [Pipeline]) -> Map<Text, List<Date>> {
  var promised = Map<Text, List<Date>>()
  for pipeline in history {
    for deal in pipeline.deals {
      edit dates = promised.get_or_insert(deal.id, [])
      if dates.last() != deal.closes { dates.push(deal.closes) }
    }
  }

  promised
}
