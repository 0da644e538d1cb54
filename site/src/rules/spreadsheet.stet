// Deals as CSV, for a spreadsheet or a CRM.
import csv
import time { Date }
import ./deal { Deal, Dollars }
import ./entry
import ./pipeline { Pipeline }
import ./stage { Stage }

pub const columns: List<Text> = ["Name", "Salesperson", "Stage", "Amount", "Closing date"]

pub data Problem { line: Int, reason: Text }

pub fn write(deals: [Deal]) -> Text {
  var sheet = csv.Writer.for_people(',')
  sheet.write_row(columns)
  for deal in deals {
    sheet.write_row([
      deal.name,
      deal.owner,
      deal.stage.label,
      "{Dollars.units(deal.amount)}",
      "{deal.closes}",
    ])
  }

  // Excel needs this mark to know that the file is in UTF-8.
  "\u{feff}{sheet.take_text()}"
}

// Reads every row, or fails at the first bad one. A row that names a deal in the pipeline gets that
// deal's id, so that it keeps its history. The others get ids that begin with `batch`.
pub fn read(text: Str, pipeline: Pipeline, batch: Str) -> List<Deal> {
  read_rows(text, pipeline, batch) catch csv.ParseError(error) {
    fail Problem { line: error.line, reason: "It isn't a valid row of CSV." }
  }
}

fn read_rows(text: Str, pipeline: Pipeline, batch: Str) -> List<Deal> {
  known_ids = Map.of(pipeline.deals, deal => (entry.name_key(deal.name), deal.id))
  var owners = pipeline.owners()
  var found = Map<Text, Deal>()
  var reader = csv.named_reader(text, csv.guess_separator(text))
  reader.rename_columns(name => name.trim().lower_ascii())
  while reader.next() {
    if reader.row.all(cell => cell.is_blank()) { continue }
    key = entry.name_key(cell_in(reader, "Name"))
    if found.has(key) {
      fail Problem { line: reader.line, reason: "An earlier line has the same name." }
    }

    deal = read_deal(reader, known_ids.get(key) else "{batch}-{reader.line}", owners)
    if not owners.has(deal.owner) { owners.push(deal.owner) }
    found[key] = deal
  }

  found.values()
}

fn read_deal(reader: csv.Reader, id: Str, owners: [Text]) -> Deal {
  line = reader.line
  name = cell_in(reader, "Name")
  owner = entry.spelled_as_known(cell_in(reader, "Salesperson"), owners)
  stage = Stage.from_name(cell_in(reader, "Stage").lower_ascii())
    else fail Problem { line, reason: "The stage isn't one of the board's." }
  amount = entry.read_amount(cell_in(reader, "Amount"))
    else fail Problem { line, reason: "Write the amount as 12500.50." }
  closes = Date.parse(cell_in(reader, "Closing date"))
    else fail Problem { line, reason: "Write the closing date as 2027-03-31." }
  Deal { id, name, owner, stage, amount, closes }
}

fn cell_in(reader: csv.Reader, column: Str) -> Text {
  written = reader.get(column.lower_ascii())
    else fail Problem { line: 1, reason: "There's no {column} column." }
  cell = entry.tidy(csv.unescape_formula(written))
  if cell.is_empty() {
    fail Problem { line: reader.line, reason: "{column} is blank." }
  }

  cell
}
