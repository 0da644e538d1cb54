// The dialog for adding or editing a deal.
import router
import time { Date }
import widgets/toasts
import ../rules/deal { Deal }
import ../rules/deal_names
import ../rules/entry
import ../rules/stage { Odds, Stage }
import ../state/deals
import ../state/edits
import ../state/focus
import ../state/people
import ./form_dialog { FormDialog }
import ./money
import ./owner_field { OwnerField }
import ./reminders

// `seen` is the deal as it was when the dialog opened.
pub view DealForm(seen: Deal, odds: Odds, is_new: Bool, on.close) {
  live seen_amount = if is_new { "" } else { money.to_edit(seen.amount) }

  var name = seen.name
  var owner = seen.owner
  var amount = @seen_amount
  var closes: Date? = seen.closes
  var stage = seen.stage
  var was_submitted = false

  // Another tab may rename this salesperson while the dialog is open.
  var seen_person = people.called(seen.owner)
  live seen_owner = people.name_of(@seen_person)

  live entered: Deal? = if entry.read_amount(@amount) is some(amount) and @closes is some(closes) {
    Deal {
      id: seen.id,
      name: deal_names.from_field(@name, seen.name),
      owner: if @owner == seen.owner { @seen_owner } else { focus.spelled(@owner) },
      stage: @stage,
      amount,
      closes,
    }
  } else {
    none
  }

  live problem: Text? = if @entered is some(deal) {
    problem_with(deal)
  } else if @closes is none {
    "Choose a closing date."
  } else {
    money.how_to_write
  }

  task guard_entries {
    run while (@name, @owner, @amount, @closes, @stage)
      != (seen.name, seen.owner, @seen_amount, some(seen.closes), seen.stage)

    await router.ask_before_leaving("Leave without saving this deal?")
  }

  fn save() {
    @was_submitted = true
    deals.read_again()
    if @problem is none and @entered is some(deal) {
      if edits.save(Deal { ..seen, owner: @seen_owner }, deal) == :refused { return }
      reminders.say_if_out_of_sight(deal)
      if deal.stage == :won and seen.stage != :won and deal.closes == seen.closes {
        reminders.offer_to_close_today(deal)
      }

      on.close()
    }
  }

  fn delete() {
    if edits.remove(seen.id) == :refused { return }
    toasts.show("{seen.name} is deleted. Undo brings it back.")
    on.close()
  }

  <FormDialog
    title={if is_new { "New deal" } else { "Edit deal" }}
    problem={if @was_submitted { @problem } else { none }}
    on.submit={save()}
    on.close={on.close()}
  >
    <label>"Name" <input autofocus autocomplete="off" value={edit @name}/></label>
    <div class="pairs">
      <label>"Amount in dollars" <input autocomplete="off" value={edit @amount}/></label>
      <label>
        "Closing date" <input type="date" min="{entry.earliest_date}" value={edit @closes}/>
      </label>
      <OwnerField owner={edit @owner}/>
      <label>
        "Stage"
        <select value={edit @stage}>
          for choice in Stage.all { <option value={choice.name}>{choice.label}</option> }
        </select>
      </label>
    </div>
    <p class="effect">
      if @entered is some(deal) {
        {effect_of(deal, odds)}
      } else {
        "Its weighted value will show here."
      }
    </p>
    view other_buttons() {
      if not is_new {
        <button type="button" class="ghost delete" on.click={delete()}>"Delete"</button>
      }
    }
  </FormDialog>
}

fn problem_with(deal: Deal) -> Text? {
  if deal.name.is_empty() { return "Give the deal a name." }
  if deal.owner.is_empty() { return "Say whose deal it is." }
  pipeline = deals.shown else return deals.refusal
  if deal_names.find_clash([deal], pipeline.deals) is none { none } else { deal_names.clash }
}

fn effect_of(deal: Deal, odds: Odds) -> Text {
  if deal.stage == :lost { return "A lost deal counts in no quarter." }
  weighted = money.exact(deal.weighted(odds))
  "At {odds.at(deal.stage)}%, it counts for {weighted} in {deal.quarter().label()}."
}
