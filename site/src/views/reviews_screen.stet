// The saved snapshots, with the forecast that each one gave.
import fields
import icons { Icon }
import locale
import extra/data_table
import widgets/dialog
import ../rules/deal { Cents }
import ../rules/forecast { Scope, total }
import ../rules/standing { gap_of }
import ../state/comparison
import ../state/focus
import ../state/people
import ../state/reviews
import ../state/screen { Screen }
import ./gap { Gap }
import ./money { Signed }
import ./pickers { ScopePickers }
import ./snapshot_dialog { SnapshotDialog }
import ./stage_chart { Column, StageChart }

// That's a quarter of weekly reviews.
const most_charted = 12

// `change` is from the review before, so the first has none.
data Row {
  id: Text,
  taken_at: Moment,
  note: Text,
  forecast: Cents,
  change: Cents?,
  gap: Cents?,
  previous_id: Text?,
}

Row is fields.Fields

pub view ReviewsScreen() {
  var open_id: Text? = none

  live rows = rows_of(focus.scope)
  live columns = [
    data_table.column("taken_at", "Saved"),
    data_table.column("note", "Note", cell_class: "wrap"),
    data_table.column("forecast", "Forecast"),
    data_table.column("change", "Change"),
    data_table.column("gap", "Gap to quota"),
    data_table.actions_column("Actions"),
  ].filter(column => column.field != "gap" or focus.scope.quarter is not none)
  live table = data_table.table(@rows, row => row.id, @columns, default_sort: "-taken_at")

  <header>
    <h1>"Reviews"</h1>
    <div class="tools"><ScopePickers/></div>
  </header>
  if not @rows.is_empty() { <Trend/> }
  <data_table.Table
    table={@table}
    label="Snapshots"
    class="snapshots"
    empty="There are no snapshots yet. Save one at each review."
  >
    view cell(row, field) {
      when = locale.date_time(row.taken_at)
      match field {
        "taken_at" => <button class="link" on.click={@open_id = row.id}>{when}</button>
        "note" => "{row.note}"
        "forecast" => "{money.exact(row.forecast)}"
        "change" => if row.change is some(cents) and row.previous_id is some(previous_id) {
          <span>
            <Signed cents={cents}/>
            " · "
            <a href={Screen.changes.address()} on.click={comparison.choose(previous_id, row.id)}>
              "Why?"
            </a>
          </span>
        }
        "gap" => <Gap cents={row.gap}/>
        else => <button
          class="ghost icon small"
          aria-label="Delete {when}"
          on.click={ask_to_delete(row.id, when)}
        >
          <Icon name={icons.trash_2}/>
        </button>
      }
    }
  </data_table.Table>
  if @table.page_count > 1 { <data_table.Footer table={@table}/> }
  if reviews.snapshots.first_where(snapshot => snapshot.id == @open_id) is some(snapshot) {
    <SnapshotDialog snapshot={snapshot} on.close={@open_id = none}/>
  }
}

view Trend() {
  live first = max(reviews.snapshots.size - most_charted, 0)
  live columns = List.filled_by(comparison.position_count - @first, at => {
    position = @first + at
    Column(comparison.day_at(position), comparison.pipeline_at(position), focus.scope)
  })

  <StageChart columns={@columns} title="{focus.period}, as forecast at each review"/>
}

fn rows_of(scope: Scope) -> List<Row> {
  var rows = List<Row>()
  for at, snapshot in reviews.snapshots {
    pipeline = people.past_pipelines[at]
    forecast = total(pipeline, scope)
    change = rows.last().map(previous => forecast - previous.forecast)
    rows.push(Row {
      id: snapshot.id,
      taken_at: snapshot.taken_at,
      note: snapshot.note,
      forecast,
      change,
      gap: gap_of(pipeline, scope),
      previous_id: rows.last()?.id,
    })
  }

  rows
}

action ask_to_delete(id: Text, when: Text) {
  skip if running

  question = "Delete the snapshot of {when}?"
  if await dialog.confirm(
    question,
    detail: "This can't be undone.",
    accept: "Delete",
    is_destructive: true,
  ) {
    await reviews.delete([id])
  }
}
