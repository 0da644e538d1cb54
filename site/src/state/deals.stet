// The live pipeline, which is saved in the browser after each edit.
import json
import storage
import extra/undo { History }
import ../rules/deal { Deal }
import ../rules/pipeline { Pipeline }
import ../rules/stage { Percent, Stage }
import ./closing

const slot_key = "pipeline"
const steps_to_undo = 100

var history = History<Pipeline>.new(max_steps: steps_to_undo)

// Undo would erase another tab's work, so that work ends this tab's history.
live store = storage.slot(slot_key, Pipeline(), area: :unsent, on.outside_change: @history.clear())

pub live pipeline = @store.value
pub live owners = @pipeline.owners()
pub live is_unreadable = @store.is_unreadable
pub live is_saved = not @store.has_failed
pub live was_never_saved = @store.found is none and not @store.is_unreadable
pub live can_undo = @history.can_undo()
pub live can_redo = @history.can_redo()

task guard_unsaved_edits {
  run while not @is_saved

  await closing.ask_first()
}

pub fn save(seen: Deal, edited: Deal) {
  change(it => it.put((it.find(seen.id) else seen).with_edits(seen, edited)))
}

// This is one step for Undo.
pub fn put_all(deals: [Deal]) {
  change(it => {
    for deal in deals { it.put(deal) }
  })
}

pub fn remove(id: Str) { change(it => it.remove(id)) }

pub fn move(id: Str, stage: Stage, before: Text?) { change(it => it.move(id, stage, before)) }

pub fn set_odds(stage: Stage, chance: Percent) { change(it => it.set_odds(stage, chance)) }

pub fn undo() {
  var restored = copy @pipeline
  if @history.undo(edit restored) { return_to(restored) }
}

pub fn redo() {
  var restored = copy @pipeline
  if @history.redo(edit restored) { return_to(restored) }
}

// A tab can miss another's work, as when it's frozen, so this checks that nothing has changed.
fn return_to(restored: Pipeline) {
  seen = @pipeline
  @store.change(it => if it == seen { it = copy restored })
}

// Returns false, and leaves the deals as they were, if the browser won't store the new ones.
pub fn start_over(first: Pipeline) -> Bool {
  // The slot would keep a value that doesn't fit, so it only gets one that's already stored.
  if not Storage.set(:unsent, slot_key, json.encode(first)) { return false }
  @store.set(first)
  @history.clear()
  true
}

fn change(make_change: pure fn(edit Pipeline)) {
  before = @store.change(it => {
    untouched = copy it
    make_change(edit it)
    untouched
  })

  if before != @pipeline { @history.record(before) }
}
