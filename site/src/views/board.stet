// The board, with a column of cards for each stage.
import icons { Icon }
import page
import extra/sortable
import ../rules/deal { Cents, Deal }
import ../rules/forecast { Scope, total_at }
import ../rules/pipeline { Pipeline }
import ../rules/quarter { Quarter }
import ../rules/stage { Percent, Stage }
import ../state/calendar
import ../state/deals
import ../state/edits
import ../state/focus
import ./card { Card }
import ./deal_finder { DealFinder }
import ./deal_form { DealForm }
import ./money
import ./odds_field { OddsField }
import ./pickers { ScopePickers }
import ./reminders
import ./summary { OverdueElsewhere, Summary }

data Editing { deal: Deal, is_new: Bool = false }

pub view BoardScreen(pipeline: Pipeline) {
  var editing: Editing? = none

  live shown = pipeline.deals.filter(deal => focus.scope.covers(deal))
  live lists = Stage.all.map(stage => @shown.filter(deal => deal.stage == stage))
  live board = sortable.board(@lists, deal => deal.id, deal => deal.name, on.move: drop(value))

  <header>
    <h1>"Pipeline"</h1>
    <div class="tools">
      <ScopePickers/>
      <div><DealFinder deals={pipeline.deals} on.find={@editing = Editing { deal: value }}/></div>
      <button on.click={@editing = Editing { deal: blank_deal(), is_new: true }}>
        <Icon name={icons.plus}/>"Add deal"
      </button>
    </div>
  </header>
  <Summary pipeline={pipeline}/>
  <OverdueElsewhere pipeline={pipeline}/>
  if @shown.is_empty() and not deals.is_unreadable {
    <p class="notice">"There are no deals here yet. Add one, and drag it along as it advances."</p>
  }
  <div class="board">
    for at, stage in Stage.all key stage {
      <div class="lane stage-{stage.name}">
        <LaneHeading
          stage={stage}
          chance={pipeline.odds.at(stage)}
          count={@lists[at].size}
          weighted={total_at(pipeline, focus.scope, stage)}
        />
        <sortable.Column board={@board} index={at} label={stage.label} class="cards">
          view row(deal) {
            <Card deal={deal} on.open={@editing = Editing { deal }}/>
          }
        </sortable.Column>
      </div>
    }
  </div>
  if @editing is some(editing) {
    <DealForm
      key={editing.deal.id}
      seen={editing.deal}
      odds={pipeline.odds}
      is_new={editing.is_new}
      on.close={@editing = none}
    />
  }
}

fn drop(move: sortable.Move<Text>) {
  stage = Stage.all[move.to.list]
  deal = copy (deals.find(move.id) else return)
  if edits.move(deal.id, stage, move.before) == :refused { return }
  if stage == :won and deal.stage != :won { reminders.offer_to_close_today(deal) }
}

fn blank_deal() -> Deal {
  closes = (focus.scope.quarter else Quarter.of(calendar.today)).last_day()
  Deal {
    id: page.uuid(),
    name: "",
    owner: focus.scope.owner else "",
    stage: :lead,
    amount: 0,
    closes,
  }
}

view LaneHeading(stage: Stage, chance: Percent, count: Int, weighted: Cents) {
  <div class="lane-heading">
    <h2>"{stage.label} " <span class="count">"{count}"</span></h2>
    if stage.is_open() {
      <label class="odds" data-tip="Chance of winning">
        <OddsField stage={stage} chance={chance}/>"%"
      </label>
    } else {
      <span class="odds">"{chance}%"</span>
    }
    <p class="worth">
      <span class="lane-total">
        if stage == :lost { "Not counted" } else { {money.exact(weighted)} }
      </span>
      if stage.is_open() { " weighted" }
    </p>
  </div>
}
