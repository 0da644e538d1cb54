// The saved snapshots. They're stored apart from the pipeline, so neither an edit nor Undo writes
// to them.
import page
import storage
import ../rules/snapshot { Snapshot }
import ./deals

live store = storage.records<Snapshot>("snapshots")

// These are in order, from the oldest.
pub live snapshots = @store.all.values().sorted_by(snapshot => snapshot.taken_at)
pub live is_loading = @store.is_loading
pub live unreadable_count = @store.unreadable.size

pub fn take_snapshot(note: Str) {
  add(Snapshot(page.uuid(), Clock.now(), note, deals.pipeline))
}

// This never writes over a snapshot that's already saved.
pub fn add(snapshot: Snapshot) {
  if not @store.all.has(snapshot.id) { @store.set(snapshot.id, snapshot) }
}

pub fn delete(id: Str) { @store.remove(id) }

pub fn delete_all() {
  for id in @store.all.keys() + @store.unreadable { delete(id) }
}
