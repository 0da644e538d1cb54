// The dialog for setting, changing or clearing a quota.
import router
import widgets/dialog
import ../rules/deal { Cents }
import ../rules/entry
import ../rules/names
import ../rules/naming { Person }
import ../rules/quarter { Quarter }
import ../state/deals
import ../state/edits
import ../state/focus
import ../state/people
import ./money
import ./owner_field { OwnerField }

// `seen` is the quota as it was when the dialog opened. With no owner, the dialog asks for one.
pub data Draft { quarter: Quarter, owner: Person? = none, seen: Cents? = none }

pub view QuotaForm(draft: Draft, on.close) {
  live seen_amount = draft.seen.map(cents => money.to_edit(cents)) else ""

  var name = ""
  var amount = @seen_amount
  var was_submitted = false

  live problem: Text? = if draft.owner is none and names.is_blank(@name) {
    "Say whose quota it is."
  } else if not @amount.is_blank() and entry.read_amount(@amount) is none {
    money.how_to_write
  } else {
    none
  }

  task guard_entries {
    run while @name != "" or @amount != @seen_amount

    await router.ask_before_leaving("Leave without saving this quota?")
  }

  fn save() {
    @was_submitted = true
    if @problem is not none { return }

    // An amount that wasn't edited mustn't undo what another tab has done meanwhile.
    is_untouched = draft.owner is not none and @amount == @seen_amount
    if is_untouched or save_quota(draft, @name, @amount) { on.close() }
  }

  <dialog.AlertDialog aria-labelledby="quota-title" on.close={on.close()}>
    <h2 id="quota-title">
      if draft.owner is some(owner) { "{people.name_of(owner)}'s quota" } else { "A quota" }
      " for {draft.quarter.label()}"
    </h2>
    <form on.submit={save()}>
      if draft.owner is none { <OwnerField owner={edit @name}/> }
      <label>
        "Amount in dollars"
        <input autofocus={draft.owner is not none} autocomplete="off" value={edit @amount}/>
      </label>
      <p class="caption">"Leave it blank to clear the quota."</p>
      if @was_submitted and @problem is some(problem) {
        <p class="alert danger" role="alert">{problem}</p>
      }
      <footer>
        <button type="button" on.click={on.close()}>"Cancel"</button>
        <button class="primary">"Save"</button>
      </footer>
    </form>
  </dialog.AlertDialog>
}

// This is a function of its own so that a claim in app.stet can name it.
fn save_quota(draft: Draft, name: Str, amount: Str) -> Bool {
  deals.read_again()
  owner = draft.owner else people.called(focus.spelled(name))
  edits.set_quota(owner, draft.quarter, entry.read_amount(amount)) != :refused
}
