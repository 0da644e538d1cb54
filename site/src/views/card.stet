// One deal on the board.
import avatar { Avatar }
import locale
import ../rules/deal { Deal }
import ../state/calendar
import ../state/comparison
import ./money
import ./slipping_list { SlipBadge }

pub view Card(deal: Deal, on.open) {
  live slips = comparison.slipping_now.first_where(trail => trail.deal.id == deal.id)?.slips()

  // The whole card takes a click. The name is a button so that the keys can send one too.
  <div class="deal" on.click={on.open()}>
    <button class="plain deal-name" aria-label="Edit {deal.name}">{deal.name}</button>
    <p class="amount">{money.plain(deal.amount)}</p>
    <div class="details">
      <Avatar name={deal.owner} data-tip={deal.owner}/>
      <span>{locale.date(deal.closes)}</span>
    </div>
    <div class="flags">
      if deal.is_overdue(calendar.today) { <span class="badge danger">"Overdue"</span> }
      if @slips is some(slips) { <SlipBadge slips={slips}/> }
    </div>
  </div>
}
