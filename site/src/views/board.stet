// The board, with a column of cards for each stage.
import icons { Icon }
import page
import extra/sortable
import widgets/toasts
import ../rules/deal { Cents, Deal }
import ../rules/quarter { Quarter }
import ../state/calendar
import ./deal_form { DealForm }
import ../rules/forecast { Scope, total_at }
import ../rules/stage { Percent, Stage }
import ../state/deals
import ./card { Card }
import ./money

data Editing { deal: Deal, is_new: Bool = false }

pub view BoardScreen() {
  var editing: Editing? = none

  live lists = Stage.all.map(stage => deals.pipeline.deals.filter(deal => deal.stage == stage))
  live board = sortable.board(
    @lists,
    deal => deal.id,
    deal => deal.name,
    on.move: deals.move(value.id, Stage.all[value.to.list], value.before),
  )

  <header>
    <h1>"Pipeline"</h1>
    <button on.click={@editing = Editing { deal: blank_deal(), is_new: true }}>
      <Icon name={icons.plus}/>"Add deal"
    </button>
  </header>
  <div class="board">
    for at, stage in Stage.all key stage {
      <div class="lane stage-{stage.name}">
        <LaneHeading
          stage={stage}
          count={@lists[at].size}
          weighted={total_at(deals.pipeline, Scope {}, stage)}
        />
        <sortable.Column board={@board} index={at} label={stage.label} class="cards">
          view row(deal) {
            <Card deal={deal} on.open={@editing = Editing { deal }}/>
          }
        </sortable.Column>
      </div>
    }
  </div>
  if @editing is some(editing) {
    <DealForm
      key={editing.deal.id}
      seen={editing.deal}
      is_new={editing.is_new}
      on.close={@editing = none}
    />
  }
}

fn blank_deal() -> Deal {
  closes = Quarter.of(calendar.today).last_day()
  Deal { id: page.uuid(), name: "", owner: "", stage: :lead, amount: 0, closes }
}

view LaneHeading(stage: Stage, count: Int, weighted: Cents) {
  live chance = deals.pipeline.odds.at(stage)

  fn enter_odds(typed: Str) {
    if typed.replace("%", "").trim().to_int() is some(number) and Percent.of(number) is some(odds) {
      deals.set_odds(stage, odds)
    } else {
      toasts.show("Odds are a whole number from 0 to 100.", kind: :warning)
    }
  }

  <div class="lane-heading">
    <h2>"{stage.label} " <span class="count">"{count}"</span></h2>
    if stage.is_open() {
      <label class="odds">
        <input
          inputmode="numeric"
          aria-label="Odds for {stage.label}"
          value="{@chance}"
          on.change={enter_odds(value)}
        />
        "%"
      </label>
    } else {
      <span class="odds">"{@chance}%"</span>
    }
    <p class="lane-total">
      if stage == :lost { "Not counted" } else { {money.exact(weighted)} }
    </p>
  </div>
}
