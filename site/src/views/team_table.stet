// A table with a row for each salesperson, and the whole team's row at the foot of every page.
import fields
import extra/data_table

pub view TeamTable<T: fields.Fields + Owned + Copy>(
  table: data_table.table<T>,
  team: T,
  label: Str,
  cell: view(T, Text),
) {
  <data_table.Table table={table} label={label} class="pin-first">
    view body() {
      <data_table.Rows table={table}>
        view row(index, row) {
          <data_table.TableRow table={table} index={index} row={row} cell={cell}/>
        }
      </data_table.Rows>
      <data_table.TableRow
        table={table}
        index={table.page.size}
        row={data_table.Row { id: "", label: "Whole team", record: team }}
        cell={cell}
      />
    }
  </data_table.Table>
  if table.page_count > 1 { <data_table.Footer table={table}/> }
}

// None stands for the whole team.
pub view Name(owner: Text?) {
  if owner is some(name) { {name} } else { <span class="team">"Whole team"</span> }
}
