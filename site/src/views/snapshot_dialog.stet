// Shows all that a snapshot holds. There's nothing here to edit.
import fields
import locale
import time { Date }
import extra/data_table
import widgets/dialog
import ../rules/deal { Cents, Deal }
import ../rules/forecast { Scope, total }
import ../rules/names { in_order }
import ../rules/pipeline { Pipeline }
import ../rules/quarter { Quarter }
import ../rules/quota { Quotas }
import ../rules/snapshot { Snapshot }
import ../rules/stage { Odds, Stage }
import ../state/people
import ./money

data Row {
  id: Text,
  name: Text,
  owner: Text,
  stage: Stage,
  closes: Date,
  amount: Cents,
  weighted: Cents,
}

Row is fields.Fields

pub view SnapshotDialog(snapshot: Snapshot, on.close) {
  live odds = snapshot.pipeline.odds
  live rows = snapshot.pipeline.deals.map(deal => row_of(deal, @odds))
  live renames = renames_since(snapshot.pipeline)
  live columns = [
    data_table.column("name", "Deal", cell_class: "wrap"),
    data_table.column("owner", "Salesperson"),
    data_table.column("stage", "Stage"),
    data_table.column("closes", "Closing date"),
    data_table.column("amount", "Amount"),
    data_table.column("weighted", "Weighted"),
  ]
  live table = data_table.table(@rows, row => row.id, @columns, default_sort: "-weighted")

  <dialog.Dialog class="snapshot" aria-labelledby="saved-title" on.close={on.close()}>
    <div class="row">
      <h2 id="saved-title">"Snapshot of {locale.date_time(snapshot.taken_at)}"</h2>
      <button class="end" on.click={on.close()}>"Close"</button>
    </div>
    <p>
      "The whole team's forecast for all quarters was "
      "{money.exact(total(snapshot.pipeline, Scope {}))}."
    </p>
    if not @renames.is_empty() {
      <p class="notice">"These are the names of that day. {locale.list(@renames)}."</p>
    }
    <data_table.Table table={@table} label="Deals in this snapshot" empty="There were no deals.">
      view cell(row, field) {
        match field {
          "stage" => "{row.stage.label}, {@odds.at(row.stage)}%"
          "closes" => "{locale.date(row.closes)}"
          "amount" => "{money.exact(row.amount)}"
          "weighted" => "{money.exact(row.weighted)}"
          else => "{@table.cell_text(row, field)}"
        }
      }
    </data_table.Table>
    if @table.page_count > 1 { <data_table.Footer table={@table} label="Pages of deals"/> }
    if not snapshot.pipeline.quotas.is_empty() { <QuotaList quotas={snapshot.pipeline.quotas}/> }
  </dialog.Dialog>
}

fn renames_since(pipeline: Pipeline) -> List<Text> {
  in_order(pipeline.owners()).filter_map(was => {
    now = pipeline.naming.carry(was, people.naming)
    if now == was { none } else { "{was} is now {now}" }
  })
}

fn row_of(deal: Deal, odds: Odds) -> Row {
  Deal { id, name, owner, stage, amount, closes } = deal
  Row { id, name, owner, stage, closes, amount, weighted: deal.weighted(odds) }
}

data QuotaRow { owner: Text, last_day: Date, amount: Cents }
QuotaRow is fields.Fields

view QuotaList(quotas: Quotas) {
  live rows = quotas.map((seat, amount) => {
    QuotaRow { owner: seat.owner, last_day: seat.quarter.last_day(), amount }
  })

  live columns = [
    data_table.column("owner", "Salesperson"),
    data_table.column("last_day", "Quarter"),
    data_table.column("amount", "Quota"),
  ]
  live table = data_table.table(
    @rows,
    row => "{row.last_day} {row.owner}",
    @columns,
    default_sort: "-last_day,owner",
  )

  <h3>"Quotas"</h3>
  <data_table.Table table={@table} label="Quotas in this snapshot" class="quotas">
    view cell(row, field) {
      match field {
        "owner" => "{row.owner}"
        "last_day" => "{Quarter.of(row.last_day).label()}"
        else => "{money.exact(row.amount)}"
      }
    }
  </data_table.Table>
  if @table.page_count > 1 {
    <data_table.Footer table={@table} label="Pages of quotas"/>
  }
}
