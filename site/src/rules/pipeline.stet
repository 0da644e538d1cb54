// The deals on the board, in their order, together with the odds that weigh them. It has all that a
// forecast depends on, so a copy of it gives the same forecast for good.
import json { Json }
import ./deal { Deal }
import ./stage { Odds, Percent, Stage, usual_odds }

pub type Pipeline { pub readonly deals: List<Deal>, pub readonly odds: Odds }
  // No deal is on the board twice, so none can be counted twice.
  claim every later in 0..@deals.size {
    every earlier in 0..later { @deals[earlier].id != @deals[later].id }
  }

pub Pipeline is Json

pub data SavedPipeline { deals: List<Deal>, odds: Odds }

// Every snapshot is read as the page opens, so this tests the claim above in a single pass.
pub Pipeline is StandIn {
  rejection = "must not have a deal twice"

  fn stand_in(self) -> SavedPipeline {
    claim result.deals == @deals and result.odds == @odds

    SavedPipeline { deals: @deals, odds: @odds }
  }

  fn from_stand_in(take saved: SavedPipeline) -> Pipeline? {
    claim (result is not none) == saved.deals.all_distinct(deal => deal.id)
    claim if result is some(found) { found.deals == saved.deals and found.odds == saved.odds }

    var seen = Set<Text>()
    for at, deal in saved.deals {
      invariant every id in seen {
        any earlier in 0..at { saved.deals[earlier].id == id }
      }

      if seen.has(deal.id) { return none }
      seen.add(deal.id)
    }

    Pipeline { deals: saved.deals, odds: saved.odds }
  }
}

pub fn Pipeline.new() -> Pipeline { Pipeline { deals: [], odds: usual_odds } }

pub fn Pipeline.find(self, id: Str) -> Deal? {
  claim (result is none) == every deal in @deals { deal.id != id }
  claim if result is some(found) { found.id == id and @deals.has(found) }

  @deals.first_where(deal => deal.id == id)
}

pub fn Pipeline.owners(self) -> List<Text> {
  claim every deal in @deals { result.count(owner => owner == deal.owner) == 1 }
  claim every owner in result { @deals.any(deal => deal.owner == owner) }

  var owners = List<Text>()
  for at, deal in @deals {
    invariant every done in @deals[..at] { owners.has(done.owner) }
    invariant every name: Text {
      owners.count(owner => owner == name) == if owners.has(name) { 1 } else { 0 }
    }

    if not owners.has(deal.owner) { owners.push(deal.owner) }
  }

  owners.sorted()
}

fn Pipeline.position_of(self, id: Str) -> Size? { @deals.find_where(deal => deal.id == id) }

// All the other deals, in their order.
spec fn Pipeline.without(self, id: Str) -> [Deal] { @deals.filter(deal => deal.id != id) }

// Replaces the deal that has this one's id, or else adds it at the end.
pub fn Pipeline.put(edit self, deal: Deal) {
  claim @deals.has(deal) and @odds == old @odds
  claim every other in old @deals { other.id == deal.id or @deals.has(other) }
  claim every at, was in old @deals {
    @deals[at] == if was.id == deal.id { deal } else { was }
  }

  claim @deals.size == old @deals.size + if (old self).find(deal.id) is none { 1 } else { 0 }

  if @position_of(deal.id) is some(at) { @deals[at] = deal } else { @deals.push(deal) }
}

pub fn Pipeline.remove(edit self, id: Str) {
  claim every deal in @deals { deal.id != id }
  claim every other in old @deals { other.id == id or @deals.has(other) }
  claim @deals == (old self).without(id) and @odds == old @odds

  if @position_of(id) is some(at) { _ = @deals.remove(at) }
}

// Puts a deal in a stage, just ahead of the deal `before`, or last if there's no such deal.
pub fn Pipeline.move(edit self, id: Str, stage: Stage, before: Text?) {
  claim @deals.size == old @deals.size and @odds == old @odds
  claim @without(id) == (old self).without(id)
  claim every deal in old @deals {
    @deals.has(if deal.id == id { Deal { ..deal, stage } } else { deal })
  }

  from = @position_of(id) else return
  moved = Deal { ..@deals.remove(from), stage }
  prove @deals == (old self).without(id)
  spec others = @deals
  to = @deals.find_where(deal => deal.id == before) else @deals.size
  @deals.insert(to, moved)
  prove @deals == others[..to] + [@deals[to]] + others[to..]
  prove @deals.filter(deal => deal.id != id) == others
}

pub fn Pipeline.set_odds(edit self, stage: Stage, chance: Percent) {
  claim @deals == old @deals
  claim if stage.is_open() { @odds.at(stage) == chance } else { @odds == old @odds }
  claim every other: Stage { other == stage or @odds.at(other) == (old @odds).at(other) }

  @odds.set(stage, chance)
}
