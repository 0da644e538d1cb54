// The dialog for setting, changing or clearing a quota.
import router
import ../rules/deal { Cents }
import ../rules/entry
import ../rules/names
import ../rules/naming { Person }
import ../rules/quarter { Quarter }
import ../state/deals
import ../state/edits
import ../state/focus
import ../state/people
import ./form_dialog { FormDialog }
import ./money
import ./owner_field { OwnerField }

// `seen` is the quota as it was when the dialog opened. With no owner, the dialog asks for one.
pub data Draft { quarter: Quarter, owner: Person? = none, seen: Cents? = none }

pub view QuotaForm(draft: Draft, on.close) {
  live seen_amount = draft.seen.map(cents => money.to_edit(cents)) else ""
  live whose = if draft.owner is some(owner) { "{people.name_of(owner)}'s" } else { "A" }

  var name = ""
  var amount = @seen_amount
  var was_submitted = false

  live problem: Text? = if draft.owner is none and names.is_blank(@name) {
    "Say whose quota it is."
  } else if not @amount.is_blank() and entry.read_amount(@amount) is none {
    money.how_to_write
  } else {
    none
  }

  task guard_entries {
    run while @name != "" or @amount != @seen_amount

    await router.ask_before_leaving("Leave without saving this quota?")
  }

  fn save() {
    @was_submitted = true
    if @problem is not none { return }

    // An amount that wasn't edited mustn't undo what another tab has done meanwhile.
    is_untouched = draft.owner is not none and @amount == @seen_amount
    if is_untouched or save_quota(draft, @name, @amount) { on.close() }
  }

  <FormDialog
    title="{@whose} quota for {draft.quarter.label()}"
    problem={if @was_submitted { @problem } else { none }}
    on.submit={save()}
    on.close={on.close()}
  >
    if draft.owner is none { <OwnerField owner={edit @name}/> }
    <label>
      "Amount in dollars"
      <input autofocus={draft.owner is not none} autocomplete="off" value={edit @amount}/>
    </label>
    <p class="caption">"Leave it blank to clear the quota."</p>
  </FormDialog>
}

// This is a function of its own so that a claim in app.stet can name it.
fn save_quota(draft: Draft, name: Str, amount: Str) -> Bool {
  deals.read_again()
  owner = draft.owner else people.called(focus.spelled(name))
  edits.set_quota(owner, draft.quarter, entry.read_amount(amount)) != :refused
}
