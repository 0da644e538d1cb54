// Where a salesperson or the team stands against a quarter's quota.
import ./deal { Cents }
import ./forecast { Scope, best_case, total, total_at, worth, worth_at }
import ./lists { once_each }
import ./names { in_order }
import ./pipeline { Pipeline }
import ./quota { Quotas, Seat }

// A quota is for one quarter, so all the quarters together have none.
pub fn is_in_view(seat: Seat, scope: Scope) -> Bool {
  scope.quarter == seat.quarter and (scope.owner is none or scope.owner == seat.owner)
}

// The sum of the quotas in view, which is 0 if there are none.
pub spec fn quota_sum(quotas: Quotas, scope: Scope) -> Int {
  quotas.entry_list().sum(entry => if is_in_view(entry.key, scope) { entry.value } else { 0 })
}

pub fn quota_of(pipeline: Pipeline, scope: Scope) -> Cents? {
  claim (result is none) == every seat, _ in pipeline.quotas { not is_in_view(seat, scope) }
  claim (result else 0) == quota_sum(pipeline.quotas, scope)
  claim if scope.quarter is none { result is none }
  claim if scope.quarter is some(quarter) and scope.owner is some(owner) {
    result == pipeline.quotas.get(Seat { owner, quarter })
  }

  quarter = try scope.quarter
  if scope.owner is some(owner) { return pipeline.quotas.get(Seat { owner, quarter }) }
  in_view = pipeline.quotas.entry_list().filter(entry => entry.key.quarter == quarter)
  if in_view.is_empty() { none } else { in_view.sum(entry => entry.value) }
}

// The forecast less the quota, so it's negative for someone who's short.
pub fn gap_of(pipeline: Pipeline, scope: Scope) -> Cents? {
  claim (result is none) == every seat, _ in pipeline.quotas { not is_in_view(seat, scope) }
  claim if result is some(gap) {
    gap == worth(pipeline.deals, pipeline.odds, scope) - quota_sum(pipeline.quotas, scope)
  }

  quota = try quota_of(pipeline, scope)
  total(pipeline, scope) - quota
}

// `open` is the full amounts of the open deals.
pub data Standing { quota: Cents?, won: Cents, open: Cents, forecast: Cents, gap: Cents? }

pub fn Standing.new(pipeline: Pipeline, scope: Scope) -> Standing {
  claim result.quota == quota_of(pipeline, scope) and result.gap == gap_of(pipeline, scope)
  claim result.forecast == worth(pipeline.deals, pipeline.odds, scope)
  claim result.won == pipeline.deals.sum(deal => {
    if scope.covers(deal) and deal.stage == :won { deal.amount } else { 0 }
  })

  claim result.open == pipeline.deals.sum(deal => {
    if scope.covers(deal) and deal.stage.is_open() { deal.amount } else { 0 }
  })

  won = total_at(pipeline, scope, :won)
  Standing {
    quota: quota_of(pipeline, scope),
    won,
    open: best_case(pipeline, scope) - won,
    forecast: total(pipeline, scope),
    gap: gap_of(pipeline, scope),
  }
}

// In whole percent, rounded down. A ratio is an i128, since a quota can be a single cent.
pub fn Standing.attainment(self) -> i128? {
  claim (result is none) == ((@quota else 0) <= 0)
  claim if result is some(percent) and @quota is some(quota) {
    percent * quota <= 100 * @won < (percent + 1) * quota
  }

  // Nobody is shown 100% while they have a cent left to win.
  claim if result is some(percent) and @quota is some(quota) { (percent >= 100) == (@won >= quota) }

  quota = try @quota
  if quota <= 0 { return none }
  (100 * i128(@won)).floor_div(quota)
}

pub type Coverage = made | tenths(i128)

// How many times the open deals would pay for what's left to win, rounded down.
pub fn Standing.coverage(self) -> Coverage? {
  claim match (result, @quota) {
    (none, none) => true
    (some(:made), some(quota)) => @won >= quota
    (some(:tenths(tenths)), some(quota)) =>
      @won < quota and tenths * (quota - @won) <= 10 * @open < (tenths + 1) * (quota - @won)
    else => false
  }

  // Nobody is shown 1.0× who'd still be short after winning every open deal.
  claim if result is some(:tenths(tenths)) and @quota is some(quota) {
    (tenths >= 10) == (@won + @open >= quota)
  }

  left = (try @quota) - @won
  if left <= 0 { :made } else { :tenths((10 * i128(@open)).floor_div(left)) }
}

// Everyone with a quota or a deal that counts in this view of any of the pipelines, by name.
pub fn people_in(pipelines: [Pipeline], scope: Scope) -> List<Text> {
  claim every name: Text {
    result.count(found => found == name)
      == if pipelines.any(pipeline => takes_part(name, pipeline, scope)) { 1 } else { 0 }
  }

  in_order(once_each(pipelines.flat_map(pipeline => names_in(pipeline, scope))))
}

pub spec fn takes_part(name: Str, pipeline: Pipeline, scope: Scope) -> Bool {
  pipeline.deals.any(deal => deal.owner == name and scope.counts(deal))
    or pipeline.quotas.any((seat, _) => seat.owner == name and is_in_view(seat, scope))
}

fn names_in(pipeline: Pipeline, scope: Scope) -> List<Text> {
  claim every name: Text { result.has(name) == takes_part(name, pipeline, scope) }

  pipeline.deals.filter(deal => scope.counts(deal)).map(deal => deal.owner)
    + pipeline.quotas.keys().filter(seat => is_in_view(seat, scope)).map(seat => seat.owner)
}
