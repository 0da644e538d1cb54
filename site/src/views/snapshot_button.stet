// The button that saves a snapshot, and the dialog that it opens.
import icons { Icon }
import widgets/toasts
import ../rules/names
import ../state/closing
import ../state/deals
import ../state/reviews
import ./form_dialog { FormDialog }

pub view SnapshotButton() {
  var is_open = false

  <button class="primary" aria-label="Save snapshot" on.click={@is_open = true}>
    <Icon name={icons.camera}/>
    <span class="if-room">"Save snapshot"</span>
  </button>
  if @is_open { <SnapshotForm on.close={@is_open = false}/> }
}

view SnapshotForm(on.close) {
  var note = ""
  var problem: Text? = none

  live kept = deals.shown?.deals.size.with_noun("deal", "deals") else "deals"

  task guard_snapshot { await closing.ask_first() }

  fn save() {
    if await save_snapshot(@note) { return await on.close() }
    reason = if deals.is_unreadable {
      deals.refusal
    } else {
      "This browser's storage is full or turned off."
    }

    @problem = "The snapshot wasn't saved. {reason}"
  }

  <FormDialog
    title="Save a snapshot"
    problem={@problem}
    on.submit={await save()}
    on.close={on.close()}
  >
    view intro() {
      <p>
        "It keeps the whole team's {@kept}, "
        "the odds and the quotas as they are now. Later edits won't change it."
      </p>
    }
    <label>"Note (optional)" <input autofocus autocomplete="off" value={edit @note}/></label>
  </FormDialog>
}

fn save_snapshot(note: Str) -> Bool {
  if not await reviews.take_snapshot(names.tidy(note)) { return false }
  toasts.show("The snapshot is under Reviews.", kind: :success)
  true
}
