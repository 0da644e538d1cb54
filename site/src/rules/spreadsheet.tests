import ./examples { a_deal, day, heading, pipeline_of }

test "exported deals read back as they were, and a spreadsheet can't run their names" {
  pipeline =
    pipeline_of([a_deal(`Mill, "Old"`, :won, 1_000_01), a_deal("=1+1", :lost, 0, owner: "Zoë")])
  expect write(pipeline.deals).contains("'=1+1")
  expect read(write(pipeline.deals), pipeline, "new") == pipeline.deals
}

test "any deal that the form could save reads back from an export" (typed: Deal) {
  deal = Deal { ..typed, name: names.tidy(typed.name), owner: names.tidy(typed.owner) }
  if deal.name.is_empty() or deal.owner.is_empty() { return }
  if deal.closes.year < 1900 {
    expect read(write([deal]), pipeline_of([deal]), "new") fails Problem { line: 2, .. }
  } else {
    expect read(write([deal]), pipeline_of([deal]), "new") == [deal]
  }
}

test "rows are matched by name, whatever the columns' order, case or separator" {
  text = "stage; NAME ;Amount;Notes;Closing date;Salesperson\nWON;mill;$1,200;;2027-03-15;ana\n;;;;;\nLead;Dock;5k;;2027-03-15;Bo"
  expect read(text, pipeline_of([a_deal("Mill", :lead, 1)]), "new") == [
    Deal { ..a_deal("mill", :won, 1_200_00), id: "Mill" },
    Deal { ..a_deal("Dock", :lead, 5_000_00, owner: "Bo"), id: "new-4" },
  ]
}

test "a bad row is refused with its line" {
  for row in [
    "MILL,Bo,Lead,1,2027-03-15", "Dock,,Lead,1,2027-03-15", "Dock,Bo,Maybe,1,2027-03-15",
    "Dock,Bo,Lead,-1,2027-03-15", "Dock,Bo,Lead,1,3/4/27", "Dock,Bo",
  ] {
    expect read("{heading}\nMill,Bo,Lead,1,2027-03-15\n{row}", Pipeline(), "new") fails Problem {
      line: 3,
      ..,
    }
  }

  expect read("Name\nMill", Pipeline(), "new") fails Problem { line: 1, .. }
}

// A backup can bring any id, and two spellings of one salesperson.
test "an export with new names changes just the names" (drawn: List<(Deal, Bool)>, shift: u8) {
  board = pipeline_of(drawn.map(((deal, is_capital)) => {
    closes = max(deal.closes, day("1900-01-01"))
    Deal { ..deal, closes, owner: if is_capital { "Ana" } else { "ana" } }
  }))

  count = board.deals.size
  named = List.filled_by(count, at => Deal { ..board.deals[at], name: "Deal {at}" })

  // Each deal gets its own name, another's, or the one that's spare.
  renamed =
    List.filled_by(count, at => Deal { ..named[at], name: "Deal {(at + shift) % (count + 1)}" })
  expect read(write(renamed), pipeline_of(named), "new") == renamed
}

test "ids that a cell could blur are told apart" {
  ids = ["", " ", "[]", "a", " a", "[ a]", "A", "a  b", "a b", "=a", "'=a"]
  board = List.filled_by(ids.size, at => Deal { ..a_deal("Deal {at}", :lead, 1), id: ids[at] })
  renamed = board.map(deal => Deal { ..deal, name: "New {deal.name}" })
  expect read(write(renamed), pipeline_of(board), "new") == renamed
}

test "a clash of names is blamed on the row that was renamed" {
  board = [a_deal("Mill", :lead, 1), a_deal("Dock", :lead, 1)]
  for at in 0..2 {
    sheet = write(board).replace("{board[at].name},Ana", "{board[1 - at].name},Ana")
    expect read(sheet, pipeline_of(board), "new") fails Problem { line, .. } and line == at + 2
  }
}

data Label { name: Text, id: Text }

// A plain model of README.md's rules for matching. It gives each row's id, or none for a refusal.
fn plain_ids(rows: [Label], board: [Label]) -> List<Text>? {
  unpicked = board.filter(deal => rows.all(row => row.id != deal.id))
  var ids = List<Text>()
  for at, row in rows {
    by_id = board.first_where(deal => deal.id == row.id)
    by_name = unpicked.first_where(deal => deal.name == row.name)
    ids.push(by_id?.id else by_name?.id else "new-{at + 2}")
  }

  names = (rows + board.filter(deal => not ids.has(deal.id))).map(label => label.name)
  if Set.of(ids).size < ids.size or Set.of(names).size < names.size { return none }
  ids
}

test "every sheet of up to three rows is matched as a plain model matches it" {
  board = [Label { name: "mill", id: "m" }, Label { name: "dock", id: "d" }]
  pipeline = pipeline_of(board.map(deal => Deal { ..a_deal(deal.name, :lead, 1), id: deal.id }))
  choices =
    ["mill", "dock", "farm"].flat_map(name => ["m", "d", "", "zzz"].map(id => Label { name, id }))
  var sheets: List<List<Label>> = [[]]
  for _ in 0..3 {
    sheets = sheets.flat_map(rows => choices.map(row => rows + [row]))
    for rows in sheets {
      lines = rows.map(row => "{row.id},{row.name.upper_ascii()},Bo,Won,1,2027-03-15")
      text = "Id,{heading}\n{lines.join("\n")}"
      if plain_ids(rows, board) is some(ids) {
        expect read(text, pipeline, "new").map(deal => deal.id) == ids
      } else {
        expect read(text, pipeline, "new") fails Problem { .. }
      }
    }
  }
}

test "with no Id, each of two names that were saved apart is reached by its own spelling" {
  board = ["Gum Ltd", "Gum\u{a0}Ltd"].map(name => a_deal(name, :lead, 1, owner: name))
  for deal in board {
    rows = "{deal.name},{deal.owner},Lead,0.01,2027-03-15\nPier,{deal.owner},Lead,1,2027-03-15"
    found = read("{heading}\n{rows}", pipeline_of(board), "new")
    expect found[0] == deal and found[1].owner == deal.owner
  }

  either = "{heading}\nGUM LTD,Bo,Lead,1,2027-03-15"
  expect read(either, pipeline_of(board), "new") fails Problem { line: 2, .. }
}

test "a new salesperson has the spelling of their first row" {
  text = "{heading}\nMill,Cy\u{a0}Lee,Lead,1,2027-03-15\nDock,CY LEE,Lead,1,2027-03-15"
  expect read(text, Pipeline(), "new").map(deal => deal.owner) == ["Cy Lee", "Cy Lee"]
}
