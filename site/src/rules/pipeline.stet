// The deals on the board, in their order, together with the odds that weigh them. It has all that a
// forecast depends on, so a copy of it gives the same forecast for good.
import json { Json }
import ./deal { Deal }
import ./stage { Odds, Percent, Stage, usual_odds }

pub type Pipeline { pub readonly deals: List<Deal>, pub readonly odds: Odds }
  // No deal is on the board twice, so none can be counted twice.
  claim every later in 0..@deals.size {
    every earlier in 0..later { @deals[earlier].id != @deals[later].id }
  }

pub Pipeline is Json

pub data SavedPipeline { deals: List<Deal>, odds: Odds }

// Every snapshot is read as the page opens, so this tests the claim above in a single pass.
pub Pipeline is StandIn {
  rejection = "must not have a deal twice"

  fn stand_in(self) -> SavedPipeline { SavedPipeline { deals: @deals, odds: @odds } }

  fn from_stand_in(take saved: SavedPipeline) -> Pipeline? {
    var seen = Set<Text>()
    for deal in saved.deals {
      if seen.has(deal.id) { return none }
      seen.add(deal.id)
    }

    Pipeline { deals: saved.deals, odds: saved.odds }
  }
}

pub fn Pipeline.new() -> Pipeline { Pipeline { deals: [], odds: usual_odds } }

pub fn Pipeline.find(self, id: Str) -> Deal? { @deals.first_where(deal => deal.id == id) }

pub fn Pipeline.owners(self) -> List<Text> {
  var owners = List<Text>()
  for deal in @deals {
    if not owners.has(deal.owner) { owners.push(deal.owner) }
  }

  owners.sorted()
}

fn Pipeline.position_of(self, id: Str) -> Size? { @deals.find_where(deal => deal.id == id) }

// Replaces the deal that has this one's id, or else adds it at the end.
pub fn Pipeline.put(edit self, deal: Deal) {
  claim @deals.has(deal) and @odds == old @odds
  claim every other in old @deals { other.id == deal.id or @deals.has(other) }

  if @position_of(deal.id) is some(at) { @deals[at] = deal } else { @deals.push(deal) }
}

pub fn Pipeline.remove(edit self, id: Str) {
  claim every deal in @deals { deal.id != id }
  claim every other in old @deals { other.id == id or @deals.has(other) }

  if @position_of(id) is some(at) { _ = @deals.remove(at) }
}

// Puts a deal in a stage, just ahead of the deal `before`, or last if there's no such deal.
pub fn Pipeline.move(edit self, id: Str, stage: Stage, before: Text?) {
  claim @deals.size == old @deals.size
  claim every deal in old @deals {
    @deals.has(if deal.id == id { Deal { ..deal, stage } } else { deal })
  }

  from = @position_of(id) else return
  moved = Deal { ..@deals.remove(from), stage }
  to = @deals.find_where(deal => deal.id == before) else @deals.size
  @deals.insert(to, moved)
}

pub fn Pipeline.set_odds(edit self, stage: Stage, chance: Percent) { @odds.set(stage, chance) }
