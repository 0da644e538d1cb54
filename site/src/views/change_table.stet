// Lists the changes one to a row, with their sum.
import fields
import extra/data_table
import ../rules/changes { Change, Reason }
import ../rules/deal { Cents }
import ./money { Signed }
import ./wording

data Row { id: Text, name: Text, owner: Text, reason: Reason, story: Text, cents: Cents }
Row is fields.Fields

pub view ChangeTable(changes: [Change], empty: Str) {
  live rows = changes.map(change => row_of(change))
  live columns = [
    data_table.column("name", "Deal", cell_class: "wrap"),
    data_table.column("reason", "Reason"),
    data_table.column("story", "What happened", sortable: false, cell_class: "wrap"),
    data_table.column("cents", "Effect", cell_class: "card-top"),
  ]
  live table = data_table.table(@rows, row => row.id, @columns)

  <data_table.Table table={@table} label="Changes by deal" empty={empty}>
    view cell(row, field) {
      match field {
        "name" => <div>"{row.name} " <small>{row.owner}</small></div>
        "reason" => <span class="badge" class.success={row.cents > 0} class.danger={row.cents < 0}>
          {row.reason.label}
        </span>
        "story" => "{row.story}"
        else => <Signed cents={row.cents}/>
      }
    }
  </data_table.Table>
  <p class="sum">
    <span>"Sum of {changes.size.with_noun("change", "changes")} "</span>
    <Signed cents={@rows.sum(row => row.cents)}/>
  </p>
  if @table.page_count > 1 { <data_table.Footer table={@table}/> }
}

fn row_of(change: Change) -> Row {
  deal = change.now.deal
  Row {
    id: "{change.reason.name} {deal.id}",
    name: deal.name,
    // A lost deal comes out of the forecast of whoever had been counting on it.
    owner: if change.reason == :lost { change.was.deal.owner } else { deal.owner },
    reason: change.reason,
    story: wording.what_happened(change),
    cents: change.cents,
  }
}
