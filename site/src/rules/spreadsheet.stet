// Deals as CSV, for a spreadsheet or a CRM.
import csv
import time { Date }
import ./deal { Deal, Dollars }
import ./deal_names { kept_by_cell }
import ./entry
import ./names { Roster }
import ./pipeline { Pipeline }
import ./stage { Stage }

pub const columns: List<Text> = ["Name", "Salesperson", "Stage", "Amount", "Closing date"]

// An export ends with this column, and an import can do without it.
const id_column = "Id"

pub data Problem { line: Int, reason: Text }

// `written` has a new id, and its names aren't tidied yet, since the saved ones may differ only in
// their spaces. `picked` is the deal that the row updates, if any.
data Row { line: Int, id_cell: Text, written: Deal, picked: Deal? = none }

pub fn write(deals: [Deal]) -> Text {
  var sheet = csv.Writer.for_people(',')
  sheet.write_row(columns + [id_column])
  for deal in deals {
    sheet.write_row([
      deal.name,
      deal.owner,
      deal.stage.label,
      "{Dollars.units(deal.amount)}",
      "{deal.closes}",
      id_cell_of(deal),
    ])
  }

  // Excel needs this mark to know that the file is in UTF-8.
  "\u{feff}{sheet.take_text()}"
}

// A backup can bring any id, so one that a trimmed cell would lose or confuse is put in brackets.
fn id_cell_of(deal: Deal) -> Text {
  id = deal.id
  if id.is_empty() or id != id.trim() or id.starts_with("[") { "[{id}]" } else { id }
}

// Reads every row, or fails at a bad one. A row that picks a deal in the pipeline gets that deal's
// id, so that it keeps its history. The others get ids that begin with `batch`. The names in
// `listed` keep their spelling, as the pipeline's do.
pub fn read(text: Str, pipeline: Pipeline, batch: Str, listed: [Text] = []) -> List<Deal> {
  var rows = read_rows(text, batch) catch csv.ParseError(error) {
    fail Problem { line: error.line, reason: "It isn't a valid row of CSV." }
  }

  pick_deals(edit rows, pipeline.deals)
  deals = deals_of(rows, pipeline.owners() + listed)
  if deal_names.find_clash(deals, pipeline.deals) is some(at) {
    fail Problem { line: rows[at].line, reason: deal_names.clash }
  }

  deals
}

// Ids come first, so that a renamed deal's old name is free for any other row.
fn pick_deals(edit rows: List<Row>, board: [Deal]) {
  id_cells = Set.of(rows.map(row => row.id_cell))
  unpicked = board.filter(deal => not id_cells.has(id_cell_of(deal)))
  by_id = Map.of(board, deal => (id_cell_of(deal), deal))
  by_spelling = Map.of(unpicked, deal => (deal.name, deal))
  by_name = Map.of(unpicked, deal => (names.name_key(deal.name), deal))
  var picked_ids = Set<Text>()
  for edit row in rows {
    row.picked = by_id.get(row.id_cell)
      else by_spelling.get(row.written.name)
      else by_name.get(names.name_key(row.written.name))
    if row.picked is some(deal) and not picked_ids.add(deal.id) {
      fail Problem { line: row.line, reason: "An earlier line is for the same deal." }
    }
  }
}

fn deals_of(rows: [Row], owners: [Text]) -> List<Deal> {
  var roster = Roster(owners), deals = List<Deal>()
  for row in rows {
    Row { written, picked, .. } = row
    deals.push(Deal {
      ..written,
      id: picked?.id else written.id,
      name: kept_by_cell(written.name, picked?.name) else names.tidy(written.name),
      owner: kept_by_cell(written.owner, picked?.owner) else roster.enroll(written.owner),
    })
  }

  deals
}

fn read_rows(text: Str, batch: Str) -> List<Row> {
  var rows = List<Row>()
  var reader = csv.named_reader(text, csv.guess_separator(text))
  reader.rename_columns(name => name.trim().lower_ascii())
  while reader.next() {
    if reader.row.all(cell => cell.is_blank()) { continue }
    rows.push(Row {
      line: reader.line,
      id_cell: cell_in(reader, id_column) else "",
      written: read_deal(reader, "{batch}-{reader.line}"),
    })
  }

  rows
}

fn read_deal(reader: csv.Reader, id: Str) -> Deal {
  line = reader.line
  name = required(reader, "Name")
  owner = required(reader, "Salesperson")
  stage = Stage.from_name(names.tidy(required(reader, "Stage")).lower_ascii())
    else fail Problem { line, reason: "The stage isn't one of the board's." }
  amount = entry.read_amount(names.tidy(required(reader, "Amount")))
    else fail Problem { line, reason: "Write the amount as 12500.50." }
  closes = Date.parse(names.tidy(required(reader, "Closing date")))
    else fail Problem { line, reason: "Write the closing date as 2027-03-31." }
  if closes < entry.earliest_date {
    fail Problem { line, reason: "The closing date is before {entry.earliest_date}." }
  }

  Deal { id, name, owner, stage, amount, closes }
}

fn required(reader: csv.Reader, column: Str) -> Text {
  cell = cell_in(reader, column)
    else fail Problem { line: 1, reason: "There's no {column} column." }
  if names.is_blank(cell) {
    fail Problem { line: reader.line, reason: "{column} is blank." }
  }

  cell
}

// This is none if there's no such column.
fn cell_in(reader: csv.Reader, column: Str) -> Text? {
  csv.unescape_formula(try reader.get(column.lower_ascii())).trim()
}
