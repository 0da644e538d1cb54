// A table with a row for each salesperson, who can be renamed there. The whole team's row is at the
// foot of every page.
import fields
import icons { Icon }
import extra/data_table
import ../rules/naming { Person }
import ../state/people
import ./rename_form { RenameForm }

// The row with no owner is the whole team's.
data Row { owner: Text? }
Row is fields.Fields

// `figures` are the columns after the names. `cell` draws one, given its owner and its field.
pub view TeamTable(
  owners: [Text],
  figures: [data_table.Column],
  label: Str,
  cell: view(Text?, Text),
) {
  var renaming: Person? = none

  live rows = owners.map(owner => Row { owner })
  live columns = [data_table.column("owner", "Salesperson", sortable: false)] + figures
  live table = data_table.table(@rows, row => row_id(row.owner), @columns)

  <data_table.Table table={@table} label={label} class="pin-first">
    view body() {
      <data_table.Rows table={@table}>
        view row(index, row) {
          <TeamRow
            table={@table}
            index={index}
            row={row}
            figure_cell={cell}
            on.rename={@renaming = value}
          />
        }
      </data_table.Rows>
      <TeamRow
        table={@table}
        index={@table.page.size}
        row={data_table.Row { id: "", label: "Whole team", record: Row { owner: none } }}
        figure_cell={cell}
      />
    }
  </data_table.Table>
  if @table.page_count > 1 { <data_table.Footer table={@table}/> }
  if @renaming is some(person) {
    <RenameForm person={person} on.close={@renaming = none}/>
  }
}

pub fn figure(field: Str, label: Str, cell_class: HtmlName? = none) -> data_table.Column {
  data_table.column(field, label, numeric: true, cell_class: cell_class, has_data: false)
}

// A row that keeps its id through a rename keeps the focus too.
fn row_id(owner: Text?) -> Text { owner.map(name => people.called(name).id) else "" }

view TeamRow(
  table: data_table.table<Row>,
  index: Int,
  row: data_table.Row<Row>,
  figure_cell: view(Text?, Text),
  on.rename: Person,
) {
  <data_table.TableRow table={table} index={index} row={row}>
    view cell(record, field) {
      if field == "owner" {
        <Name owner={record.owner} on.rename={on.rename(value)}/>
      } else {
        figure_cell(record.owner, field)
      }
    }
  </data_table.TableRow>
}

view Name(owner: Text?, on.rename: Person) {
  if owner is some(name) {
    <span class="person">
      {name}
      <button
        class="ghost icon small"
        aria-label="Rename {name}"
        data-tip="Rename"
        on.click={on.rename(people.called(name))}
      >
        <Icon name={icons.pencil}/>
      </button>
    </span>
  } else {
    <span class="team">"Whole team"</span>
  }
}
