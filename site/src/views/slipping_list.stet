// The deals that keep slipping, each with the dates that it has been promised for.
import locale
import time
import ../rules/slipping { Trail }
import ./money

pub view SlippingList(trails: [Trail]) {
  if trails.is_empty() {
    <p class="muted">"No open deal has been postponed at two reviews."</p>
  }
  for trail in trails key trail.deal.id {
    <article class="slipping">
      <div class="row"><h3>"{trail.deal.name} "</h3><SlipBadge slips={trail.slips()}/></div>
      <p class="caption">
        "{trail.deal.owner} · {money.plain(trail.deal.amount)} · {trail.deal.stage.label}"
      </p>
      <ol aria-label="Closing dates for {trail.deal.name}">
        for at, date in trail.dates key at {
          <li>
            <span class="date">"{locale.date(date)} "</span>
            if at > 0 {
              <small>{shift_of(time.days_between(trail.dates[at - 1], date))}</small>
            }
          </li>
        }
      </ol>
    </article>
  }
}

pub view SlipBadge(slips: Int) { <span class="badge warning">"Slipped {slips} times"</span> }

fn shift_of(days: Int) -> Text {
  "{days.abs().with_noun("day", "days")} {if days > 0 { "later" } else { "earlier" }}"
}
