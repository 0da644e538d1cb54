// Undo and Redo, for this tab's edits.
import extra/undo { History }
import ../rules/pipeline { Pipeline }
import ./deals

const steps_to_undo = 100

var steps = History<Pipeline>.new(max_steps: steps_to_undo)

pub live can_undo = @steps.can_undo()
pub live can_redo = @steps.can_redo()

pub fn record(before: Pipeline) { @steps.record(before) }

pub fn clear() { @steps.clear() }

pub fn undo() {
  var restored = copy (deals.shown else return)
  if @steps.undo(edit restored) { return_to(restored) }
}

pub fn redo() {
  var restored = copy (deals.shown else return)
  if @steps.redo(edit restored) { return_to(restored) }
}

// A tab can miss another's work, as when it's frozen, so this checks that nothing has changed.
fn return_to(restored: Pipeline) {
  seen = deals.shown
  _ = deals.change(it => if it == seen { it = copy restored })
}
