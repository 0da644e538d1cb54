// The figures above the board.
import locale
import ../rules/forecast { Scope, best_case, total, total_at }
import ../rules/pipeline { Pipeline }
import ../rules/standing { gap_of, quota_of }
import ../state/calendar
import ../state/comparison
import ../state/focus
import ../state/people
import ../state/reviews
import ../state/screen { Screen }
import ./gap { Gap }
import ./money { Signed }

pub view Summary(pipeline: Pipeline) {
  live forecast = total(pipeline, focus.scope)

  <dl class="stats">
    <div><dt>"Weighted forecast"</dt><dd>{money.exact(@forecast)}</dd></div>
    if reviews.snapshots.last() is some(last) and people.past_pipelines.last() is some(then) {
      <div>
        <dt>
          "Since {locale.moment_date(last.taken_at, style: :month_and_day)} · "
          <a href={Screen.changes.address()} on.click={comparison.choose(last.id, none)}>"Why?"</a>
        </dt>
        <dd><Signed cents={@forecast - total(then, focus.scope)}/></dd>
      </div>
    }
    <div>
      <dt>"Already won"</dt><dd>{money.exact(total_at(pipeline, focus.scope, :won))}</dd>
    </div>
    <div>
      <dt>"If every open deal is won"</dt>
      <dd>{money.exact(best_case(pipeline, focus.scope))}</dd>
    </div>
    if quota_of(pipeline, focus.scope) is some(quota) {
      <div><dt>"Quota"</dt><dd>{money.exact(quota)}</dd></div>
      <div><dt>"Gap to quota"</dt><dd><Gap cents={gap_of(pipeline, focus.scope)}/></dd></div>
    }
  </dl>
}

// An open deal that's left in a past quarter isn't on this quarter's board, so it's easily
// forgotten.
pub view OverdueElsewhere(pipeline: Pipeline) {
  live any_quarter = Scope { owner: focus.scope.owner }
  live count = pipeline.deals.count(deal => {
    deal.is_overdue(calendar.today) and @any_quarter.covers(deal) and not focus.scope.covers(deal)
  })

  if @count > 0 {
    <p class="notice">
      <span>
        "{@count.with_noun("open deal is", "open deals are")} overdue outside {focus.period}."
      </span>
      <button class="link" on.click={focus.show_quarter(none)}>"Show all quarters"</button>
    </p>
  }
}
