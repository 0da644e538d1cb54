// Deals as CSV, for a spreadsheet or a CRM.
import csv
import time { Date }
import ./deal { Deal, Dollars }
import ./entry
import ./names
import ./pipeline { Pipeline }
import ./stage { Stage }

pub const columns: List<Text> = ["Name", "Salesperson", "Stage", "Amount", "Closing date"]

// An export ends with this column, and an import can do without it.
const id_column = "Id"

pub data Problem { line: Int, reason: Text }

// `deal` is as it's written, but tidied and with a new id. The cells aren't tidied, since older
// data can have names that differ only in their spaces. `picked` is the deal that the row updates,
// if any.
data Row {
  line: Int,
  id_cell: Text,
  name_cell: Text,
  owner_cell: Text,
  deal: Deal,
  picked: Deal? = none,
}

pub fn write(deals: [Deal]) -> Text {
  var sheet = csv.Writer.for_people(',')
  sheet.write_row(columns + [id_column])
  for deal in deals {
    sheet.write_row([
      deal.name,
      deal.owner,
      deal.stage.label,
      "{Dollars.units(deal.amount)}",
      "{deal.closes}",
      id_cell_of(deal),
    ])
  }

  // Excel needs this mark to know that the file is in UTF-8.
  "\u{feff}{sheet.take_text()}"
}

// A backup can bring any id, so one that a trimmed cell would lose or confuse is put in brackets.
fn id_cell_of(deal: Deal) -> Text {
  id = deal.id
  if id.is_empty() or id != id.trim() or id.starts_with("[") { "[{id}]" } else { id }
}

// Reads every row, or fails at a bad one. A row that picks a deal in the pipeline gets that deal's
// id, so that it keeps its history. The others get ids that begin with `batch`. The names in
// `listed` keep their spelling, as the pipeline's do.
pub fn read(text: Str, pipeline: Pipeline, batch: Str, listed: [Text] = []) -> List<Deal> {
  var rows = read_rows(text, batch) catch csv.ParseError(error) {
    fail Problem { line: error.line, reason: "It isn't a valid row of CSV." }
  }

  pick_deals(edit rows, pipeline.deals)
  refuse_clashes(rows, pipeline.deals)
  deals_of(rows, pipeline.owners() + listed)
}

// Ids come first, so that a renamed deal's old name is free for any other row.
fn pick_deals(edit rows: List<Row>, board: [Deal]) {
  id_cells = Set.of(rows.map(row => row.id_cell))
  unpicked = board.filter(deal => not id_cells.has(id_cell_of(deal)))
  by_id = Map.of(board, deal => (id_cell_of(deal), deal))
  by_spelling = Map.of(unpicked, deal => (deal.name, deal))
  by_name = Map.of(unpicked, deal => (names.name_key(deal.name), deal))
  for edit row in rows {
    row.picked = by_id.get(row.id_cell)
      else by_spelling.get(row.name_cell)
      else by_name.get(names.name_key(row.deal.name))
  }
}

fn refuse_clashes(rows: [Row], board: [Deal]) {
  var picked_ids = Set<Text>()
  for row in rows {
    if row.picked is some(deal) and not picked_ids.add(deal.id) {
      fail Problem { line: row.line, reason: "An earlier line is for the same deal." }
    }
  }

  // Deals that were saved apart can keep their names, even if those match.
  untouched = board.filter(deal => not picked_ids.has(deal.id)).map(deal => deal.name)
  kept = untouched + rows.filter_map(row => row.unedited_name())
  var taken = Set.of(kept.map(name => names.name_key(name)))

  // The row to blame is one that takes a name, and not one that respells its own.
  for row in rows.filter(row => row.unedited_name() is none).sorted_by(row => row.has_new_name()) {
    if not taken.add(names.name_key(row.deal.name)) {
      fail Problem { line: row.line, reason: "Another deal has that name." }
    }
  }
}

fn Row.unedited_name(self) -> Text? {
  name = try @picked?.name
  if names.tidy(name) == @deal.name { name } else { none }
}

fn Row.has_new_name(self) -> Bool {
  not (@picked is some(was) and names.is_same_name(was.name, @deal.name))
}

fn deals_of(rows: [Row], owners: [Text]) -> List<Deal> {
  var spellings = Map<Text, List<Text>>()
  for owner in owners {
    spellings.get_or_insert(names.name_key(owner), []).push(owner)
  }

  var deals = List<Deal>()
  for row in rows {
    known = spellings.get_or_insert(names.name_key(row.deal.owner), [row.deal.owner])

    // An unedited cell reassigns nothing, even if the board has that name in two spellings.
    owner = if row.picked is some(was) and names.tidy(was.owner) == row.deal.owner {
      was.owner
    } else {
      names.spelled_as_known(row.owner_cell, known)
    }

    name = row.unedited_name() else row.deal.name
    deals.push(Deal { ..row.deal, id: row.picked?.id else row.deal.id, name, owner })
  }

  deals
}

fn read_rows(text: Str, batch: Str) -> List<Row> {
  var rows = List<Row>()
  var reader = csv.named_reader(text, csv.guess_separator(text))
  reader.rename_columns(name => name.trim().lower_ascii())
  while reader.next() {
    if reader.row.all(cell => cell.is_blank()) { continue }
    rows.push(Row {
      line: reader.line,
      id_cell: untidied_cell(reader, id_column),
      name_cell: untidied_cell(reader, "Name"),
      owner_cell: untidied_cell(reader, "Salesperson"),
      deal: read_deal(reader, "{batch}-{reader.line}"),
    })
  }

  rows
}

fn read_deal(reader: csv.Reader, id: Str) -> Deal {
  line = reader.line
  name = cell_in(reader, "Name")
  owner = cell_in(reader, "Salesperson")
  stage = Stage.from_name(cell_in(reader, "Stage").lower_ascii())
    else fail Problem { line, reason: "The stage isn't one of the board's." }
  amount = entry.read_amount(cell_in(reader, "Amount"))
    else fail Problem { line, reason: "Write the amount as 12500.50." }
  closes = Date.parse(cell_in(reader, "Closing date"))
    else fail Problem { line, reason: "Write the closing date as 2027-03-31." }
  if closes < entry.earliest_date {
    fail Problem { line, reason: "The closing date is before {entry.earliest_date}." }
  }

  Deal { id, name, owner, stage, amount, closes }
}

fn untidied_cell(reader: csv.Reader, column: Str) -> Text {
  csv.unescape_formula(reader.get(column.lower_ascii()) else "").trim()
}

fn cell_in(reader: csv.Reader, column: Str) -> Text {
  written = reader.get(column.lower_ascii())
    else fail Problem { line: 1, reason: "There's no {column} column." }
  cell = names.tidy(csv.unescape_formula(written))
  if cell.is_empty() {
    fail Problem { line: reader.line, reason: "{column} is blank." }
  }

  cell
}
