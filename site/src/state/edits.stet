// The edits that a person can make to the live pipeline. Each is one step for Undo.
import ../rules/deal { Amount, Deal }
import ../rules/naming { Person }
import ../rules/pipeline { Pipeline }
import ../rules/quarter { Quarter }
import ../rules/quota { Seat }
import ../rules/stage { Percent, Stage }
import ./deals
import ./history

// An edit is refused while the saved deals are unreadable, and the person has then been told.
pub type Outcome = changed | unchanged | refused

pub fn save(seen: Deal, edited: Deal) -> Outcome {
  apply(it => it.put((it.find(seen.id) else seen).with_edits(seen, edited)))
}

pub fn put_all(incoming: [Deal]) -> Outcome {
  apply(it => {
    for deal in incoming { it.put(deal) }
  })
}

pub fn remove(id: Str) -> Outcome { apply(it => it.remove(id)) }

pub fn move(id: Str, stage: Stage, before: Text?) -> Outcome {
  apply(it => it.move(id, stage, before))
}

pub fn set_odds(stage: Stage, chance: Percent) -> Outcome {
  apply(it => it.set_odds(stage, chance))
}

// An amount of none clears the quota.
pub fn set_quota(person: Person, quarter: Quarter, amount: Amount?) -> Outcome {
  apply(it => it.set_quota(Seat { owner: it.naming.name_of(person), quarter }, amount))
}

pub fn copy_quotas(from: Quarter, to: Quarter) -> Outcome { apply(it => it.copy_quotas(from, to)) }

// `listed` has everyone whose name is taken.
pub fn rename(person: Person, to: Str, listed: [Text]) -> Outcome {
  apply(it => it.rename(it.naming.name_of(person), to, listed))
}

fn apply(make_change: pure fn(edit Pipeline)) -> Outcome {
  before = deals.change(make_change) else return :refused
  if before == deals.shown { return :unchanged }
  history.record(before)
  :changed
}
