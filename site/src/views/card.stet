// One deal on the board.
import avatar { Avatar }
import locale
import ../rules/deal { Deal }
import ../state/calendar
import ./money

pub view Card(deal: Deal) {
  <div class="deal">
    <strong class="deal-name">{deal.name}</strong>
    <p class="amount">{money.plain(deal.amount)}</p>
    <div class="details">
      <Avatar name={deal.owner} data-tip={deal.owner}/>
      <span>{locale.date(deal.closes)}</span>
    </div>
    if deal.is_overdue(calendar.today) { <span class="badge danger">"Overdue"</span> }
  </div>
}
