// The dialog for renaming a salesperson.
import router
import widgets/dialog
import ../rules/names
import ../rules/naming { Person }
import ../state/deals
import ../state/edits
import ../state/focus
import ../state/people

pub view RenameForm(person: Person, on.close) {
  var seen = people.name_of(person)
  var typed = people.name_of(person)
  var was_submitted = false

  live refusal = names.refusal(people.name_of(person), names.tidy(@typed), focus.owners)

  task guard_entries {
    run while @typed != @seen

    await router.ask_before_leaving("Leave without saving this name?")
  }

  fn save() {
    // A name that wasn't edited mustn't undo what another tab has done meanwhile.
    if @typed == @seen { return on.close() }
    @was_submitted = true
    deals.read_again()
    if @refusal is none and save_name(person, @typed) { on.close() }
  }

  <dialog.AlertDialog aria-labelledby="rename-title" on.close={on.close()}>
    <h2 id="rename-title">"Rename {people.name_of(person)}"</h2>
    <form on.submit={save()}>
      <label>"Name" <input autofocus autocomplete="off" value={edit @typed}/></label>
      <p class="caption">"Their deals, quotas and past figures all go with them."</p>
      if @was_submitted and @refusal is some(refusal) {
        <p class="alert danger" role="alert">
          match refusal {
            :blank => "Give the salesperson a name."
            :taken(other) => "Another salesperson is called {other}."
          }
        </p>
      }
      <footer>
        <button type="button" on.click={on.close()}>"Cancel"</button>
        <button class="primary">"Save"</button>
      </footer>
    </form>
  </dialog.AlertDialog>
}

// This is a function of its own so that a claim in app.stet can name it.
fn save_name(person: Person, typed: Str) -> Bool {
  edits.rename(person, names.tidy(typed), focus.owners) != :refused
}
