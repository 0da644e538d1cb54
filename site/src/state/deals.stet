// The live pipeline, which is saved in the browser after each edit.
import json
import storage
import extra/undo { History }
import widgets/toasts
import ../rules/deal { Amount, Deal }
import ../rules/names { Person, in_order }
import ../rules/pipeline { Pipeline }
import ../rules/quarter { Quarter }
import ../rules/quota { Seat }
import ../rules/stage { Percent, Stage }
import ./closing

const slot_key = "pipeline"
const steps_to_undo = 100

pub const refusal = "That can't be done while your saved deals are unreadable."

var history = History<Pipeline>.new(max_steps: steps_to_undo)

// Undo would erase another tab's work, so that work ends this tab's history.
// The page has a notice of its own for a save that fails, since the slot's can be dismissed.
live store = storage.slot(
  slot_key,
  Pipeline(),
  area: :unsent,
  shows_notice: false,
  on.outside_change: @history.clear(),
)

// This is the stored text that the unsaved edits were made to, while there are any.
var edited_text: Text? = none

// Whether this tab can't save again until it's reloaded.
pub live is_stranded = not @is_saved and @is_overtaken
var is_overtaken = false

live other_tabs = storage.watch(slot_key, on.outside_change: check_if_overtaken())

// It's none if the page has only found unreadable deals. The slot then has an empty board in their
// place, which mustn't leave this file.
pub live pipeline: Pipeline? = if @store.is_unreadable { @store.found } else { @store.value }

pub live owners = in_order(@pipeline?.owners() else [])
pub live is_unreadable = @store.is_unreadable
pub live is_saved = not @store.has_failed
pub live can_undo = @history.can_undo()
pub live can_redo = @history.can_redo()

task guard_unsaved_edits {
  run while not @is_saved

  await closing.ask_first()
}

// A tab can miss a write, as when it's frozen. So call this before judging what's been typed.
pub fn read_again() { @store.read_again() }

pub fn is_readable_now() -> Bool {
  read_again()
  not @store.is_unreadable
}

pub fn find(id: Str) -> Deal? { (try @pipeline).find(id) }

pub fn stored_text() -> Text? { Storage.get(:unsent, slot_key) }

// While the saved deals are unreadable, an edit says so, changes nothing and returns false.
pub fn save(seen: Deal, edited: Deal) -> Bool {
  change(it => it.put((it.find(seen.id) else seen).with_edits(seen, edited)))
}

// This is one step for Undo.
pub fn put_all(deals: [Deal]) -> Bool {
  change(it => {
    for deal in deals { it.put(deal) }
  })
}

pub fn remove(id: Str) -> Bool { change(it => it.remove(id)) }

pub fn move(id: Str, stage: Stage, before: Text?) -> Bool {
  change(it => it.move(id, stage, before))
}

pub fn set_odds(stage: Stage, chance: Percent) -> Bool { change(it => it.set_odds(stage, chance)) }

// An amount of none clears the quota.
pub fn set_quota(person: Person, quarter: Quarter, amount: Amount?) -> Bool {
  change(it => it.set_quota(Seat { owner: it.naming.name_of(person), quarter }, amount))
}

// This is one step for Undo. It returns how many were copied, or none if it's refused.
pub fn copy_quotas(from: Quarter, to: Quarter) -> Int? {
  before = try change_with_undo(it => it.copy_quotas(from, to))
  @store.value.quotas.size - before.quotas.size
}

// This is one step for Undo. `listed` has everyone whose name is taken.
pub fn rename(person: Person, to: Str, listed: [Text]) -> Bool {
  change(it => it.rename(it.naming.name_of(person), to, listed))
}

pub fn undo() {
  var restored = copy @store.value
  if @history.undo(edit restored) { return_to(restored) }
}

pub fn redo() {
  var restored = copy @store.value
  if @history.redo(edit restored) { return_to(restored) }
}

// A tab can miss another's work, as when it's frozen, so this checks that nothing has changed.
fn return_to(restored: Pipeline) {
  seen = @store.value
  _ = write(it => if it == seen { it = copy restored })
}

// Returns false, and leaves the deals as they were, if the browser won't store the new ones.
pub fn start_over(first: Pipeline) -> Bool {
  // The slot would keep a value that doesn't fit, so it only gets one that's already stored.
  if not Storage.set(:unsent, slot_key, json.encode(first)) { return false }
  @store.set(first)
  @history.clear()
  true
}

fn change(make_change: pure fn(edit Pipeline)) -> Bool { change_with_undo(make_change) is not none }

// This and `write` return the deals as they were, or none if the change is refused.
fn change_with_undo(make_change: pure fn(edit Pipeline)) -> Pipeline? {
  before = try write(make_change)
  if before != @store.value { @history.record(before) }
  before
}

fn write(make_change: pure fn(edit Pipeline)) -> Pipeline? {
  if not is_readable_now() {
    toasts.show(refusal, kind: :error)
    return none
  }

  if @is_saved { @edited_text = stored_text() }
  before = change_stored(make_change)
  check_if_overtaken()
  before
}

// The slot won't save over what another tab has stored since the unsaved edits began, nor over
// fields that a later version of the page has added. It doesn't say why a save failed.
fn check_if_overtaken() {
  if @is_saved { return }
  text = stored_text()
  @is_overtaken = text != @edited_text or (text is some(known) and has_unknown_fields(known))
}

fn has_unknown_fields(text: Str) -> Bool {
  json.try_decode<Pipeline>(text) is some(known) and json.encode(known).size < text.size
}

// This is a function of its own so that the claims in app.stet can name it.
fn change_stored(make_change: pure fn(edit Pipeline)) -> Pipeline {
  @store.change(it => {
    untouched = copy it
    make_change(edit it)
    untouched
  })
}
