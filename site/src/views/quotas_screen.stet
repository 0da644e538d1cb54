// Where each salesperson and the team stand against a quarter's quotas.
import icons { Icon }
import locale
import widgets/toasts
import ../rules/forecast { Scope }
import ../rules/pipeline { Pipeline }
import ../rules/quarter { Quarter }
import ../rules/standing { Standing, people_in }
import ../state/calendar
import ../state/deals
import ../state/edits
import ../state/focus
import ../state/people
import ./gap { Gap }
import ./money
import ./pickers { QuarterPicker }
import ./quota_form { Draft, QuotaForm }
import ./team_table { TeamTable, figure }

pub view QuotasScreen(pipeline: Pipeline) {
  var draft: Draft? = none

  live quarter = focus.scope.quarter else Quarter.of(calendar.today)
  live owners = people_in([pipeline], Scope { quarter: @quarter })

  <header>
    <h1>"Quotas for {@quarter.label()}"</h1>
    <div class="tools">
      <QuarterPicker/>
      <button on.click={@draft = Draft { quarter: @quarter }}>
        <Icon name={icons.plus}/>"Set a quota"
      </button>
      if @quarter.plus(-1) is some(before) {
        <button class="ghost copy" on.click={copy_quotas(before, @quarter)}>
          <Icon name={icons.copy_plus}/>"Copy from the quarter before"
        </button>
      }
    </div>
  </header>
  if focus.scope.quarter is none {
    <p class="notice">"Quotas are always for one quarter, so this is today's."</p>
  }
  if not @owners.is_empty() {
    <Standings pipeline={pipeline} quarter={@quarter} owners={@owners} on.pick={@draft = value}/>
  } else if not deals.is_unreadable {
    <div class="empty">
      <Icon name={icons.target}/>
      <h2>"Nobody has a quota or a deal in {@quarter.label()}"</h2>
      <p>"Anyone can be given a quota, even before their first deal."</p>
    </div>
  }
  if @draft is some(draft) { <QuotaForm draft={draft} on.close={@draft = none}/> }
}

fn copy_quotas(from: Quarter, to: Quarter) {
  if edits.copy_quotas(from, to) == :unchanged {
    toasts.show("{from.label()} has no quota that {to.label()} is missing.")
  }
}

view Standings(pipeline: Pipeline, quarter: Quarter, owners: [Text], on.pick: Draft) {
  live team = Standing(pipeline, Scope { quarter })
  live standings = Map.of(owners, owner => (owner, Standing(pipeline, Scope { quarter, owner })))
  live short = owners.filter(owner => @standings.get(owner)?.gap is some(cents) and cents < 0)
  live figures = [
    figure("quota", "Quota"),
    figure("won", "Won"),
    figure("attainment", "Attainment"),
    figure("forecast", "Forecast"),
    figure("gap", "Gap", cell_class: "card-top"),
    figure("coverage", "Coverage"),
  ]

  if @team.gap is some(cents) {
    <div class="card verdict">
      <h2>"Whole team: " <Gap cents={cents}/></h2>
      <p>{who_is_short(@short)}</p>
    </div>
  }
  <TeamTable owners={owners} figures={@figures} label="Quotas by salesperson">
    view cell(whose, field) {
      standing = (if whose is some(owner) { @standings.get(owner) } else { @team }) else return
      quota = standing.quota.map(cents => money.exact(cents)) else gap.no_quota
      match field {
        "quota" => if whose is some(owner) {
          <button
            class="link"
            aria-label="Edit {owner}'s quota"
            on.click={on.pick(Draft { quarter, owner: people.called(owner), seen: standing.quota })}
          >
            {quota}
          </button>
        } else {
          <span>{quota}</span>
        }
        "won" => <span>{money.exact(standing.won)}</span>
        "attainment" => if standing.attainment() is some(percent) { <span>"{percent}%"</span> }
        "forecast" => <span>{money.exact(standing.forecast)}</span>
        "gap" => if standing.gap is some(cents) { <Gap cents={cents}/> }
        else => match standing.coverage() {
          none => {}
          some(:made) => <span class="badge success">"Made"</span>
          some(:tenths(tenths)) => <span>"{tenths / 10}.{tenths % 10}×"</span>
        }
      }
    }
  </TeamTable>
  <p class="caption">
    "Pick a quota to change it. Attainment is won ÷ quota, the gap is the forecast against the "
    "quota, and coverage is the open deals' full amounts ÷ what's left to win."
  </p>
}

// This names those on later pages of the table too.
fn who_is_short(names: [Text]) -> Text {
  if names.is_empty() { return "Nobody is short." }
  "{locale.list(names)} {if names.size == 1 { "is" } else { "are" }} short."
}
