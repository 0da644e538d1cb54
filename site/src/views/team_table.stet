// A table with a row for each salesperson, and the whole team's row at the foot of every page.
import fields
import icons { Icon }
import extra/data_table
import ../rules/naming { Person }
import ../state/people

pub view TeamTable<T: fields.Fields + Owned + Copy>(
  table: data_table.table<T>,
  team: T,
  label: Str,
  cell: view(T, Text),
) {
  <data_table.Table table={table} label={label} class="pin-first">
    view body() {
      <data_table.Rows table={table}>
        view row(index, row) {
          <data_table.TableRow table={table} index={index} row={row} cell={cell}/>
        }
      </data_table.Rows>
      <data_table.TableRow
        table={table}
        index={table.page.size}
        row={data_table.Row { id: "", label: "Whole team", record: team }}
        cell={cell}
      />
    }
  </data_table.Table>
  if table.page_count > 1 { <data_table.Footer table={table}/> }
}

// A row that keeps its id through a rename keeps the focus too.
pub fn row_id(owner: Text?) -> Text { owner.map(name => people.called(name).id) else "" }

// None stands for the whole team.
pub view Name(owner: Text?, on.rename: Person) {
  if owner is some(name) {
    <span class="person">
      {name}
      <button
        class="ghost icon small"
        aria-label="Rename {name}"
        data-tip="Rename"
        on.click={on.rename(people.called(name))}
      >
        <Icon name={icons.pencil}/>
      </button>
    </span>
  } else {
    <span class="team">"Whole team"</span>
  }
}
