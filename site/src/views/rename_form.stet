// The dialog for renaming a salesperson.
import router
import ../rules/names
import ../rules/naming { Person }
import ../state/deals
import ../state/edits
import ../state/focus
import ../state/people
import ./form_dialog { FormDialog }

pub view RenameForm(person: Person, on.close) {
  var seen = people.name_of(person)
  var typed = people.name_of(person)
  var was_submitted = false

  live problem = problem_with(people.name_of(person), names.tidy(@typed))

  task guard_entries {
    run while @typed != @seen

    await router.ask_before_leaving("Leave without saving this name?")
  }

  fn save() {
    // A name that wasn't edited mustn't undo what another tab has done meanwhile.
    if @typed == @seen { return on.close() }
    @was_submitted = true
    deals.read_again()
    if @problem is none and save_name(person, @typed) { on.close() }
  }

  <FormDialog
    title="Rename {people.name_of(person)}"
    problem={if @was_submitted { @problem } else { none }}
    on.submit={save()}
    on.close={on.close()}
  >
    <label>"Name" <input autofocus autocomplete="off" value={edit @typed}/></label>
    <p class="caption">"Their deals, quotas and past figures all go with them."</p>
  </FormDialog>
}

fn problem_with(from: Str, to: Str) -> Text? {
  match try names.refusal(from, to, focus.owners) {
    :blank => "Give the salesperson a name."
    :taken(other) => "Another salesperson is called {other}."
  }
}

// This is a function of its own so that a claim in app.stet can name it.
fn save_name(person: Person, typed: Str) -> Bool {
  edits.rename(person, names.tidy(typed), focus.owners) != :refused
}
