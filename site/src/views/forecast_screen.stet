// The weighted forecast for each quarter and salesperson.
import fields
import icons { Icon }
import extra/data_table
import ../rules/forecast { Scope, total }
import ../rules/naming { Person }
import ../rules/pipeline { Pipeline }
import ../rules/quarter { Quarter }
import ../rules/standing { quota_of }
import ../state/calendar
import ../state/deals
import ../state/focus
import ../state/screen { Screen }
import ./money
import ./rename_form { RenameForm }
import ./stage_chart { Column, StageChart }
import ./team_table { Name, TeamTable, row_id }

// The row with no owner is the whole team's.
data Row { owner: Text? }
Row is fields.Fields

pub view ForecastScreen(pipeline: Pipeline) {
  live quarters = Set.of(forecast.quarters(pipeline) + pipeline.quota_quarters()).keys().sorted()
  live columns = @quarters.map(quarter => {
    scope = Scope { quarter }
    Column(quarter.label(), pipeline, scope, quota: quota_of(pipeline, scope))
  })

  // Today's quarter may have no column, and then the next one that has stands in for it.
  live current = @quarters.find_where(quarter => quarter >= Quarter.of(calendar.today))

  <header><h1>"Forecast"</h1></header>
  if @quarters.is_empty() {
    <div class="empty">
      <Icon name={icons.chart_column}/>
      <h2>"There's nothing to forecast yet"</h2>
      <p>"Add a deal on the board, and it will count in the quarter that it closes in."</p>
    </div>
  } else {
    <StageChart key={@quarters} columns={@columns} title="By quarter" opens_on={@current}/>
    <section>
      <h2>"By salesperson"</h2>
      <BySalesperson pipeline={pipeline} quarters={@quarters}/>
      <p class="caption">"Pick a figure to see its deals on the board."</p>
    </section>
  }
}

view BySalesperson(pipeline: Pipeline, quarters: [Quarter]) {
  var renaming: Person? = none

  live rows = deals.owners.map(owner => Row { owner })
  live periods = quarters.map(quarter => quarter.label()) + ["All quarters"]
  live columns = [data_table.column("owner", "Salesperson", sortable: false)]
    + @periods.map(period => data_table.column(period, period, numeric: true, has_data: false))
  live table = data_table.table(@rows, row => row_id(row.owner), @columns)

  <TeamTable table={@table} team={Row { owner: none }} label="Forecast by salesperson">
    view cell(row, field) {
      if field != "owner" {
        <Figure
          pipeline={pipeline}
          scope={Scope {
            owner: row.owner,
            quarter: quarters.first_where(quarter => quarter.label() == field),
          }}
        />
      } else {
        <Name owner={row.owner} on.rename={@renaming = value}/>
      }
    }
  </TeamTable>
  if @renaming is some(person) {
    <RenameForm person={person} on.close={@renaming = none}/>
  }
}

view Figure(pipeline: Pipeline, scope: Scope) {
  live cents = total(pipeline, scope)

  <a
    class="drill"
    class.muted={@cents == 0}
    href={Screen.board.address()}
    on.click={focus.show(scope)}
  >
    {money.exact(@cents)}
  </a>
}
