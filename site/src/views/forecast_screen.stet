// The weighted forecast for each quarter and salesperson.
import icons { Icon }
import ../rules/forecast { Scope, total }
import ../rules/pipeline { Pipeline }
import ../rules/quarter { Quarter }
import ../rules/standing { quota_of }
import ../state/calendar
import ../state/deals
import ../state/focus
import ../state/screen { Screen }
import ./money
import ./stage_chart { Column, StageChart }
import ./team_table { TeamTable, figure }

pub view ForecastScreen(pipeline: Pipeline) {
  live quarters = Set.of(forecast.quarters(pipeline) + pipeline.quota_quarters()).keys().sorted()
  live columns = @quarters.map(quarter => {
    scope = Scope { quarter }
    Column(quarter.label(), pipeline, scope, quota: quota_of(pipeline, scope))
  })

  // Today's quarter may have no column, and then the next one that has stands in for it.
  live current = @quarters.find_where(quarter => quarter >= Quarter.of(calendar.today))

  <header><h1>"Forecast"</h1></header>
  if @quarters.is_empty() {
    <div class="empty">
      <Icon name={icons.chart_column}/>
      <h2>"There's nothing to forecast yet"</h2>
      <p>"Add a deal on the board, and it will count in the quarter that it closes in."</p>
    </div>
  } else {
    <StageChart key={@quarters} columns={@columns} title="By quarter" opens_on={@current}/>
    <section>
      <h2>"By salesperson"</h2>
      <BySalesperson pipeline={pipeline} quarters={@quarters}/>
      <p class="caption">"Pick a figure to see its deals on the board."</p>
    </section>
  }
}

view BySalesperson(pipeline: Pipeline, quarters: [Quarter]) {
  live periods = quarters.map(quarter => quarter.label()) + ["All quarters"]
  live figures = @periods.map(period => figure(period, period))

  <TeamTable owners={deals.owners} figures={@figures} label="Forecast by salesperson">
    view cell(owner, period) {
      quarter = quarters.first_where(one => one.label() == period)
      <Figure pipeline={pipeline} scope={Scope { owner, quarter }}/>
    }
  </TeamTable>
}

view Figure(pipeline: Pipeline, scope: Scope) {
  live cents = total(pipeline, scope)

  <a
    class="drill"
    class.muted={@cents == 0}
    href={Screen.board.address()}
    on.click={focus.show(scope)}
  >
    {money.exact(@cents)}
  </a>
}
