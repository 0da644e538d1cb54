// The deals on the board, in their order, together with the odds that weigh them, the quotas that
// they're held against, and the naming that says who each salesperson's name stands for. A copy of
// it gives the same forecast and the same gap to quota for good, whoever is renamed later.
import json { Json }
import ./deal { Amount, Deal }
import ./lists { once_each }
import ./names
import ./naming { Naming }
import ./quarter { Quarter }
import ./quota { Quotas, Seat }
import ./stage { Odds, Percent, Stage, usual_odds }

pub type Pipeline {
  pub readonly deals: List<Deal>,
  pub readonly odds: Odds,
  pub readonly quotas: Quotas,
  pub readonly naming: Naming,
}
  // No deal is on the board twice, so none can be counted twice.
  claim every later in 0..@deals.size {
    every earlier in 0..later { @deals[earlier].id != @deals[later].id }
  }

pub Pipeline is Json

// What was saved before there were quotas, or renames, has none.
pub data SavedPipeline {
  deals: List<Deal>,
  odds: Odds,
  quotas: Quotas = Map(),
  naming: Naming = Naming {},
}

// Every snapshot is read as the page opens, so this tests the claim above in a single pass.
pub Pipeline is StandIn {
  rejection = "must not have a deal twice"

  fn stand_in(self) -> SavedPipeline {
    claim result.deals == @deals and result.odds == @odds and result.quotas == @quotas
    claim result.naming == @naming

    SavedPipeline { deals: @deals, odds: @odds, quotas: @quotas, naming: @naming }
  }

  fn from_stand_in(take saved: SavedPipeline) -> Pipeline? {
    claim (result is not none) == saved.deals.all_distinct(deal => deal.id)
    claim if result is some(found) { found.deals == saved.deals and found.odds == saved.odds }
    claim if result is some(found) {
      found.quotas == saved.quotas and found.naming == saved.naming
    }

    var seen = Set<Text>()
    for at, deal in saved.deals {
      invariant every id in seen {
        any earlier in 0..at { saved.deals[earlier].id == id }
      }

      if seen.has(deal.id) { return none }
      seen.add(deal.id)
    }

    Pipeline { deals: saved.deals, odds: saved.odds, quotas: saved.quotas, naming: saved.naming }
  }
}

pub fn Pipeline.new() -> Pipeline {
  Pipeline { deals: [], odds: usual_odds, quotas: Map(), naming: Naming {} }
}

pub fn Pipeline.find(self, id: Str) -> Deal? {
  claim (result is none) == every deal in @deals { deal.id != id }
  claim if result is some(found) { found.id == id and @deals.has(found) }

  @deals.first_where(deal => deal.id == id)
}

// Everyone who has a deal or a quota.
pub fn Pipeline.owners(self) -> List<Text> {
  claim every deal in @deals { result.count(owner => owner == deal.owner) == 1 }
  claim every seat, _ in @quotas { result.count(owner => owner == seat.owner) == 1 }
  claim every owner in result {
    @deals.any(deal => deal.owner == owner) or @quotas.any((seat, _) => seat.owner == owner)
  }

  once_each(@deals.map(deal => deal.owner) + @quotas.keys().map(seat => seat.owner)).sorted()
}

pub fn Pipeline.quota_quarters(self) -> List<Quarter> {
  Set.of(@quotas.keys().map(seat => seat.quarter)).keys()
}

fn Pipeline.position_of(self, id: Str) -> Size? { @deals.find_where(deal => deal.id == id) }

// All the other deals, in their order.
spec fn Pipeline.without(self, id: Str) -> [Deal] { @deals.filter(deal => deal.id != id) }

// Replaces the deal that has this one's id, or else adds it at the end.
pub fn Pipeline.put(edit self, deal: Deal) {
  claim @deals.has(deal) and @odds == old @odds and @quotas == old @quotas
  claim @naming == old @naming
  claim every other in old @deals { other.id == deal.id or @deals.has(other) }
  claim every at, was in old @deals {
    @deals[at] == if was.id == deal.id { deal } else { was }
  }

  claim @deals.size == old @deals.size + if (old self).find(deal.id) is none { 1 } else { 0 }

  if @position_of(deal.id) is some(at) { @deals[at] = deal } else { @deals.push(deal) }
}

pub fn Pipeline.remove(edit self, id: Str) {
  claim every deal in @deals { deal.id != id }
  claim every other in old @deals { other.id == id or @deals.has(other) }
  claim @deals == (old self).without(id) and @odds == old @odds and @quotas == old @quotas
  claim @naming == old @naming

  if @position_of(id) is some(at) { _ = @deals.remove(at) }
}

// Puts a deal in a stage, just ahead of the deal `before`, or last if there's no such deal.
pub fn Pipeline.move(edit self, id: Str, stage: Stage, before: Text?) {
  claim @deals.size == old @deals.size and @odds == old @odds and @quotas == old @quotas
  claim @without(id) == (old self).without(id) and @naming == old @naming
  claim every deal in old @deals {
    @deals.has(if deal.id == id { Deal { ..deal, stage } } else { deal })
  }

  from = @position_of(id) else return
  moved = Deal { ..@deals.remove(from), stage }
  prove @deals == (old self).without(id)
  spec others = @deals
  to = @deals.find_where(deal => deal.id == before) else @deals.size
  @deals.insert(to, moved)
  prove @deals == others[..to] + [@deals[to]] + others[to..]
  prove @deals.filter(deal => deal.id != id) == others
}

pub fn Pipeline.set_odds(edit self, stage: Stage, chance: Percent) {
  claim @deals == old @deals and @quotas == old @quotas and @naming == old @naming
  claim if stage.is_open() { @odds.at(stage) == chance } else { @odds == old @odds }
  claim every other: Stage { other == stage or @odds.at(other) == (old @odds).at(other) }

  @odds.set(stage, chance)
}

// An amount of none clears the quota.
pub fn Pipeline.set_quota(edit self, seat: Seat, amount: Amount?) {
  claim @deals == old @deals and @odds == old @odds and @naming == old @naming
  claim every asked: Seat {
    @quotas.get(asked) == if asked == seat { amount } else { (old @quotas).get(asked) }
  }

  if amount is some(cents) { @quotas[seat] = cents } else { @quotas.swap_remove(seat) }
}

// Fills in the quotas that `to` is missing.
pub fn Pipeline.copy_quotas(edit self, from: Quarter, to: Quarter) {
  claim @deals == old @deals and @odds == old @odds and @naming == old @naming
  claim every seat: Seat {
    @quotas.get(seat)
      == if seat.quarter == to and not (old @quotas).has(seat) {
        (old @quotas).get(Seat { ..seat, quarter: from })
      } else {
        (old @quotas).get(seat)
      }
  }

  earlier = copy @quotas
  for seat, amount in earlier {
    invariant every asked: Seat {
      source = Seat { ..asked, quarter: from }
      @quotas.get(asked)
        == if asked.quarter == to and not earlier.has(asked) and not _rest.has(source) {
          earlier.get(source)
        } else {
          earlier.get(asked)
        }
    }

    copied = Seat { ..seat, quarter: to }
    if seat.quarter == from and not earlier.has(copied) { @quotas[copied] = amount }
  }
}

// The same deals and quotas, under the names that their people have in `naming`.
pub fn Pipeline.under(self, naming: Naming) -> Pipeline {
  claim if naming == @naming { identical(result, self) }
  claim result.naming == naming and result.odds == @odds
  claim result.deals
    == @deals.map(deal => Deal { ..deal, owner: @naming.carry(deal.owner, naming) })
  claim result.quotas.size == @quotas.size
  claim every at, was in @quotas.entry_list() {
    now = result.quotas.entry_list()[at]
    now.value == was.value
      and now.key == Seat { ..was.key, owner: @naming.carry(was.key.owner, naming) }
  }

  if naming == @naming { return self }
  deals = @deals.map(deal => Deal { ..deal, owner: @naming.carry(deal.owner, naming) })
  entries = @quotas.entry_list()
  var quotas: Quotas = Map()
  for at, quota in entries {
    invariant quotas.size == at
    invariant every done in 0..at {
      (was, now) = (entries[done], quotas.entry_list()[done])
      now.value == was.value
        and now.key == Seat { ..was.key, owner: @naming.carry(was.key.owner, naming) }
    }

    quotas[Seat { ..quota.key, owner: @naming.carry(quota.key.owner, naming) }] = quota.value
  }

  Pipeline { deals, odds: @odds, quotas, naming }
}

// `listed` has the people who are known apart from this pipeline. A name that's refused changes
// nothing.
pub fn Pipeline.rename(edit self, from: Str, to: Str, listed: [Text]) {
  spec is_refused = to.is_empty()
    or ((old self).owners() + listed).any(name => name != from and names.is_same_name(name, to))
  claim if to == from or is_refused { identical(self, old self) }
  claim identical(self, (old self).under(@naming))

  // That one person has the new name, and everyone else keeps theirs.
  claim if not is_refused {
    every name in (old self).owners() + listed + [from] {
      (old @naming).carry(name, @naming) == if name == from { to } else { name }
    }
  }

  everyone = @owners() + listed
  if to == from or names.refusal(from, to, everyone) is not none { return }
  self = @under(@naming.with_rename(from, to, everyone))
}
