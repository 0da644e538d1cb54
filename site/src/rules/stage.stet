// The stages that a deal goes through, and the chance of winning from each.
import json { Json }

pub table Stage | label: Str {
  lead          | "Lead"
  qualified     | "Qualified"
  proposal      | "Proposal"
  negotiation   | "Negotiation"
  won           | "Won"
  lost          | "Lost"
}

pub Stage is Json

pub fn Stage.is_open(self) -> Bool { self is not (:won | :lost) }

pub type Percent = Int where 0 <= it <= 100

// Won and Lost have no field here, so their odds can't be edited.
pub data Odds { lead: Percent, qualified: Percent, proposal: Percent, negotiation: Percent }
pub Odds is Json

pub const usual_odds = Odds { lead: 10, qualified: 25, proposal: 50, negotiation: 75 }

pub fn Odds.at(self, stage: Stage) -> Percent {
  match stage {
    :lead => @lead
    :qualified => @qualified
    :proposal => @proposal
    :negotiation => @negotiation
    :won => 100
    :lost => 0
  }
}

pub fn Odds.set(edit self, stage: Stage, chance: Percent) {
  claim if stage.is_open() { @at(stage) == chance }
  claim every other: Stage { other == stage or @at(other) == (old self).at(other) }

  match stage {
    :lead => @lead = chance
    :qualified => @qualified = chance
    :proposal => @proposal = chance
    :negotiation => @negotiation = chance
    :won | :lost => {}
  }
}
