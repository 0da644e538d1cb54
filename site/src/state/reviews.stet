// The saved snapshots. Each is a file of its own, apart from the pipeline, and only those that are
// on disk are shown.
import json
import page
import storage
import widgets/toasts
import ../rules/snapshot { Snapshot }
import ./deals
import ./shelf { Entry, Shelf }

// `snapshot` is none if the text can't be read as one.
type Stored { text: Text?, snapshot: Snapshot? }
  claim @snapshot == json.try_decode<Snapshot>(@text else "")

var stored_by_id = Map<Text, Stored>()
pub var is_loading = true
pub var is_unavailable = false

// These are in order, from the oldest.
pub live snapshots = @stored_by_id.values()
  .filter_map(stored => stored.snapshot)
  .sorted_by(snapshot => snapshot.taken_at)

pub live unreadable_count = @stored_by_id.size - @snapshots.size

live other_tabs = storage.watch(shelf.folder, on.outside_change: read_all())

task load { read_all() }

// Returns whether it was stored. There's nothing to take one of while the deals are unreadable.
pub fn take_snapshot(note: Str) -> Bool {
  pipeline = deals.usable_now() else return false
  was_stored = await write_new(Snapshot(page.uuid(), Clock.now(), note, pipeline))
  await catch_up()
  was_stored
}

// `other_ids` has what was stored before, and isn't among the snapshots that were to be added.
pub data Addition { new_ids: List<Text>, other_ids: List<Text>, is_complete: Bool }

// Stores those that aren't there already, and stops at the first that the browser refuses.
pub fn add_all(incoming: [Snapshot]) -> Addition {
  await catch_up()
  var others = copy @stored_by_id, new_ids = List<Text>(), is_complete = not @is_unavailable
  for snapshot in incoming {
    if others.get(snapshot.id)?.snapshot == snapshot {
      _ = others.swap_remove(snapshot.id)
      continue
    }

    // An id is only a key, so one that's in use can give way to another.
    is_in_use = @stored_by_id.has(snapshot.id) or new_ids.has(snapshot.id)
    id = if is_in_use { "{snapshot.id}-{page.uuid()}" } else { snapshot.id }
    if not await write_new(snapshot.with_id(id)) {
      is_complete = false
      break
    }

    new_ids.push(id)
  }

  await catch_up()
  Addition { new_ids, other_ids: others.keys(), is_complete }
}

pub fn delete(ids: [Text]) {
  // The person is told of any that's left.
  claim after Shelf.erase(_) returned :refused { toasts.show called }

  var refused = 0
  for id in ids {
    if not await erase(id) { refused += 1 }
  }

  await catch_up()
  if refused > 0 {
    count = refused.with_noun("snapshot", "snapshots")
    toasts.show("This browser wouldn't erase {count}. Try again under Reviews.", kind: :error)
  }
}

fn write_new(snapshot: Snapshot) -> Bool {
  await Shelf.add(snapshot.id, json.encode(snapshot)) is :done
}

fn erase(id: Str) -> Bool { await Shelf.erase(id) is :done }

fn catch_up() {
  read_all()
  await until not read_all.running
}

action read_all() {
  restart if running

  answer = await Shelf.list()
  if answer is :listed(entries) {
    @stored_by_id = Map.of(entries, entry => (entry.id, decoded(entry, @stored_by_id)))
  }

  @is_unavailable = answer is not :listed(_)
  @is_loading = false
}

// Decoding is the slow part, so it's skipped for a file that hasn't changed.
fn decoded(entry: Entry, earlier: Map<Text, Stored>) -> Stored {
  claim result.text == entry.text

  if earlier.get(entry.id) is some(known) and known.text == entry.text { return known }
  Stored { text: entry.text, snapshot: json.try_decode<Snapshot>(entry.text else "") }
}
