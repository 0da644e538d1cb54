// Speaks up after an edit that has a result which the person may not expect.
import widgets/toasts
import ../rules/deal { Deal }
import ../rules/forecast { Scope }
import ../rules/quarter { Quarter }
import ../state/calendar
import ../state/deals
import ../state/edits
import ../state/focus

// A deal that's won early or late would go on counting in the quarter that it was expected in.
pub action offer_to_close_today(deal: Deal) {
  overlap if running

  if deal.quarter() == Quarter.of(calendar.read_clock()) { return }
  text = "{deal.name} is won, and its closing date puts it in {deal.quarter().label()}."
  if await toasts.show_with_button(text, "Close it today")
      and deals.find(deal.id) is some(latest)
      and latest.stage == :won {
    _ = edits.save(latest, Deal { ..latest, closes: calendar.read_clock() })
  }
}

pub action say_if_out_of_sight(deal: Deal) {
  restart if running

  if focus.scope.covers(deal) { return }
  text = "{deal.name} is under {deal.owner} in {deal.quarter().label()}."
  if await toasts.show_with_button(text, "Show it") {
    focus.show(Scope { quarter: deal.quarter() })
  }
}
