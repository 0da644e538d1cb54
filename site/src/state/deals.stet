// The live pipeline, which is saved in the browser after each edit.
import storage
import ../rules/deal { Deal }
import ../rules/pipeline { Pipeline }
import ../rules/stage { Percent, Stage }

live store = storage.slot("pipeline", Pipeline(), area: :unsent)

pub live pipeline = @store.value
pub live owners = @pipeline.owners()
pub live was_never_saved = @store.found is none and not @store.is_unreadable

pub fn save(seen: Deal, edited: Deal) {
  @store.change(it => it.put((it.find(seen.id) else seen).with_edits(seen, edited)))
}

pub fn remove(id: Str) { @store.change(it => it.remove(id)) }

pub fn move(id: Str, stage: Stage, before: Text?) {
  @store.change(it => it.move(id, stage, before))
}

pub fn set_odds(stage: Stage, chance: Percent) { @store.change(it => it.set_odds(stage, chance)) }

pub fn start_over(first: Pipeline) { @store.set(first) }
