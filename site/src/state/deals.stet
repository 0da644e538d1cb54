// The live pipeline as the browser stores it, and what can be wrong with that.
//
// The stored text may be unreadable. What to ask about that depends on the purpose:
// - To show, export or back up the deals, use `shown`.
// - To change them or take a snapshot, start with `usable_now`.
// - To warn the person, use `is_unreadable`.
import json
import storage
import widgets/toasts
import ../rules/deal { Deal }
import ../rules/names { in_order }
import ../rules/pipeline { Pipeline }
import ./closing
import ./history

const slot_key = "pipeline"

pub const refusal = "That can't be done while your saved deals are unreadable."

// Undo would erase another tab's work, so that work ends this tab's history.
// The page has a notice of its own for a save that fails, since the slot's can be dismissed.
live store = storage.slot(
  slot_key,
  Pipeline(),
  area: :unsent,
  shows_notice: false,
  on.outside_change: history.clear(),
)

// A tab keeps the deals that it has read, even if they're damaged later. So this is only none if it
// never read any. The slot then has an empty board in their place, which mustn't leave this file.
pub live shown: Pipeline? = if @store.is_unreadable { @store.found } else { @store.value }

pub live owners = in_order(@shown?.owners() else [])
pub live is_unreadable = @store.is_unreadable

// Edits that are `unsaved` are saved with the next one that fits. A tab that's `stranded` can't
// save again until it's reloaded.
pub type Saving = saved | unsaved | stranded

pub live saving: Saving = if not @store.has_failed {
  :saved
} else if @unsaved_over.would_lose_work() {
  :stranded
} else {
  :unsaved
}

// The text that was stored when the unsaved edits began, and the text that's stored now.
data StoredTexts { at_first: Text? = none, now: Text? = none }

var unsaved_over = StoredTexts {}

live other_tabs = storage.watch(slot_key, on.outside_change: note_stored_text())

task guard_unsaved_edits {
  run while @saving != :saved

  await closing.ask_first()
}

// A tab can miss a write, as when it's frozen. So call this before judging what's been typed.
pub fn read_again() { @store.read_again() }

// The latest deals, or none while the stored ones are unreadable, even if some are shown.
pub fn usable_now() -> Pipeline? {
  read_again()
  if @is_unreadable { none } else { @store.value }
}

pub fn find(id: Str) -> Deal? { (try @shown).find(id) }

pub fn stored_text() -> Text? { Storage.get(:unsent, slot_key) }

// Returns the deals as they were. If they're unreadable, it says so, changes nothing and returns
// none.
pub fn change(make_change: pure fn(edit Pipeline)) -> Pipeline? {
  if usable_now() is none {
    toasts.show(refusal, kind: :error)
    return none
  }

  write(make_change)
}

// The claims in app.stet say when this may be called.
fn write(make_change: pure fn(edit Pipeline)) -> Pipeline {
  if @saving == :saved { @unsaved_over.at_first = stored_text() }
  before = @store.change(it => {
    untouched = copy it
    make_change(edit it)
    untouched
  })

  note_stored_text()
  before
}

// Returns false, and leaves the deals as they were, if the browser won't store the new ones.
pub fn start_over(first: Pipeline) -> Bool {
  // The slot would keep a value that doesn't fit, so it only gets one that's already stored.
  if not Storage.set(:unsent, slot_key, json.encode(first)) { return false }
  @store.set(first)
  history.clear()
  true
}

fn note_stored_text() {
  if @store.has_failed { @unsaved_over.now = stored_text() }
}

// The slot doesn't say why a save failed. It won't save over what another tab has stored since the
// unsaved edits began, nor over fields that a later version of the page has added.
fn StoredTexts.would_lose_work(self) -> Bool {
  @now != @at_first or (@now is some(text) and has_unknown_fields(text))
}

// Every version of the page writes a value in the same way, with no spare spaces, and reading skips
// the fields that this one doesn't know. So a later version's text comes back shorter. An earlier
// version's comes back longer, with the fields that it lacked, which is why `!=` won't do.
fn has_unknown_fields(text: Str) -> Bool {
  json.try_decode<Pipeline>(text) is some(known) and json.encode(known).size < text.size
}
