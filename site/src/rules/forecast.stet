// The forecast: which deals count, and what they add up to.
import ./deal { Cents, Deal }
import ./lists { once_each, parts_add_up }
import ./pipeline { Pipeline }
import ./quarter { Quarter }
import ./stage { Odds, Stage }

// The part of the pipeline that a forecast is about. None stands for every quarter, or everyone.
pub data Scope { quarter: Quarter? = none, owner: Text? = none }

pub fn Scope.covers(self, deal: Deal) -> Bool {
  (@quarter is none or @quarter == deal.quarter()) and (@owner is none or @owner == deal.owner)
}

pub fn Scope.counts(self, deal: Deal) -> Bool { deal.stage != :lost and @covers(deal) }

// What one deal adds to this forecast.
pub fn Scope.value_of(self, deal: Deal, odds: Odds) -> Cents {
  if @counts(deal) { deal.weighted(odds) } else { 0 }
}

// Claims use this in place of `total`, since it can't overflow.
pub spec fn worth(deals: [Deal], odds: Odds, scope: Scope) -> Int {
  deals.sum(deal => scope.value_of(deal, odds))
}

pub fn total(pipeline: Pipeline, scope: Scope) -> Cents {
  claim result == worth(pipeline.deals, pipeline.odds, scope)

  pipeline.deals.sum(deal => scope.value_of(deal, pipeline.odds))
}

pub spec fn worth_at(pipeline: Pipeline, scope: Scope, stage: Stage) -> Int {
  worth(pipeline.deals.filter(deal => deal.stage == stage), pipeline.odds, scope)
}

pub fn total_at(pipeline: Pipeline, scope: Scope, stage: Stage) -> Cents {
  claim result == worth_at(pipeline, scope, stage)

  pipeline.deals.sum(deal => if deal.stage == stage {
    scope.value_of(deal, pipeline.odds)
  } else {
    0
  })
}

pub const counted_stages: List<Stage> = [:lead, :qualified, :proposal, :negotiation, :won]

// No money is counted twice or left out when the forecast is split by stage.
pub fn totals_by_stage(pipeline: Pipeline, scope: Scope) -> List<(Stage, Cents)> {
  claim result.map(part => part.0) == counted_stages
  claim every part in result { part.1 == worth_at(pipeline, scope, part.0) }
  claim result.sum(part => part.1) == worth(pipeline.deals, pipeline.odds, scope)

  counted_stages.map(stage => (stage, total_at(pipeline, scope, stage)))
}

// What would come in if every open deal were won.
pub fn best_case(pipeline: Pipeline, scope: Scope) -> Cents {
  pipeline.deals.sum(deal => if scope.counts(deal) { deal.amount } else { 0 })
}

// The quarters that any deal counts in, from the earliest.
pub fn quarters(pipeline: Pipeline) -> List<Quarter> {
  claim every deal in pipeline.deals {
    deal.stage == :lost or result.count(quarter => quarter == deal.quarter()) == 1
  }

  counted = pipeline.deals.filter(deal => deal.stage != :lost)
  once_each(counted.map(deal => deal.quarter())).sorted()
}

// A deal counts in the quarter of its closing date and in no other, and a lost deal counts in none.
pub proof fn counts_in_one_quarter(deal: Deal, odds: Odds, quarter: Quarter) {
  spec value = Scope { quarter }.value_of(deal, odds)
  claim value == if quarter == Quarter.of(deal.closes) { deal.weighted(odds) } else { 0 }
  claim every scope: Scope { deal.stage != :lost or scope.value_of(deal, odds) == 0 }
}

// In any period, a deal counts for its own salesperson as it does for the team, and for nobody
// else.
pub proof fn counts_for_one_owner(deal: Deal, odds: Odds, quarter: Quarter?, owner: Text) {
  spec value = Scope { quarter, owner }.value_of(deal, odds)
  claim value == if owner == deal.owner { Scope { quarter }.value_of(deal, odds) } else { 0 }
}

// No money is counted twice or left out when the forecast is split by salesperson.
pub proof fn owners_add_up(pipeline: Pipeline, quarter: Quarter?) {
  claim worth_by_owner(pipeline.deals, pipeline.odds, pipeline.owners(), quarter)
    == worth(pipeline.deals, pipeline.odds, Scope { quarter })

  parts_add_up(
    pipeline.deals,
    deal => Scope { quarter }.value_of(deal, pipeline.odds),
    deal => deal.owner,
    pipeline.owners(),
    owner => worth(pipeline.deals, pipeline.odds, Scope { quarter, owner }),
  )
}

// No money is counted twice or left out when the forecast is split by quarter.
pub proof fn quarters_add_up(pipeline: Pipeline, owner: Text?) {
  claim worth_by_quarter(pipeline.deals, pipeline.odds, quarters(pipeline), owner)
    == worth(pipeline.deals, pipeline.odds, Scope { owner })

  parts_add_up(
    pipeline.deals,
    deal => Scope { owner }.value_of(deal, pipeline.odds),
    deal => deal.quarter(),
    quarters(pipeline),
    quarter => worth(pipeline.deals, pipeline.odds, Scope { quarter, owner }),
  )
}

spec fn worth_by_quarter(deals: [Deal], odds: Odds, listed: [Quarter], owner: Text?) -> Int {
  listed.sum(quarter => worth(deals, odds, Scope { quarter, owner }))
}

spec fn worth_by_owner(deals: [Deal], odds: Odds, listed: [Text], quarter: Quarter?) -> Int {
  listed.sum(owner => worth(deals, odds, Scope { quarter, owner }))
}
