// Leads from the earlier gap to quota to the later one, with a row for each person who moved it.
import fields
import extra/data_table
import ../rules/deal { Cents }
import ../rules/gap_bridge { GapBridge }
import ./gap { Gap }
import ./money { Signed }
import ./wording

data Row { owner: Text, forecast: Cents, quota: Text, effect: Cents? }
Row is fields.Fields

pub view AgainstQuota(bridge: GapBridge, from: Str, to: Str) {
  live rows = bridge.lines.map(line => Row {
    owner: line.owner,
    forecast: line.forecast_change,
    quota: wording.quota_change(line),
    effect: line.effect,
  })

  live has_effects = @rows.any(row => row.effect is not none)
  live columns = [
    data_table.column("owner", "Salesperson", sortable: false),
    data_table.column("forecast", "Change in forecast", sortable: false),
    data_table.column("quota", "Quota", sortable: false, numeric: true),
    data_table.column("effect", "Effect", sortable: false, cell_class: "card-top"),
  ].filter(column => column.field != "effect" or @has_effects)
  live table = data_table.table(@rows, row => row.owner, @columns)

  <section class="against-quota">
    <h2>"Against quota"</h2>
    <p class="side"><span>"{from} "</span><Gap cents={bridge.start}/></p>
    if @rows.is_empty() {
      <p class="muted">"No forecast or quota changed."</p>
    } else {
      <data_table.Table table={@table} label="Changes by salesperson">
        view cell(row, field) {
          match field {
            "owner" => "{row.owner}"
            "forecast" => <Signed cents={row.forecast}/>
            "quota" => "{row.quota}"
            else => if row.effect is some(cents) { <Signed cents={cents}/> }
          }
        }
      </data_table.Table>
    }
    <p class="side later"><span>"{to} "</span><Gap cents={bridge.end}/></p>
    if @table.page_count > 1 {
      <data_table.Footer table={@table} label="Pages of salespeople"/>
    }
  </section>
}
