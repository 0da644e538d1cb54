import ./examples { a_deal, pipeline_of }

const heading = "Name,Salesperson,Stage,Amount,Closing date\n"

test "exported deals read back as they were, and a spreadsheet can't run their names" {
  pipeline =
    pipeline_of([a_deal(`Mill, "Old"`, :won, 1_000_01), a_deal("=1+1", :lost, 0, owner: "Zoë")])
  expect write(pipeline.deals).contains("'=1+1")
  expect read(write(pipeline.deals), pipeline, "new") == pipeline.deals
}

test "any deal that the form could save reads back from an export" (typed: Deal) {
  deal = Deal { ..typed, name: entry.tidy(typed.name), owner: entry.tidy(typed.owner) }
  if deal.name.is_empty() or deal.owner.is_empty() { return }
  expect read(write([deal]), pipeline_of([deal]), "new") == [deal]
}

test "rows are matched by name, whatever the columns' order, case or separator" {
  text = "stage; NAME ;Amount;Notes;Closing date;Salesperson\nWON;mill;$1,200;;2027-03-15;ana\n;;;;;\nLead;Dock;5k;;2027-03-15;Bo"
  expect read(text, pipeline_of([a_deal("Mill", :lead, 1)]), "new") == [
    Deal { ..a_deal("mill", :won, 1_200_00), id: "Mill" },
    Deal { ..a_deal("Dock", :lead, 5_000_00, owner: "Bo"), id: "new-4" },
  ]
}

test "a bad row is refused with its line" {
  for row in [
    "MILL,Bo,Lead,1,2027-03-15", "Dock,,Lead,1,2027-03-15", "Dock,Bo,Maybe,1,2027-03-15",
    "Dock,Bo,Lead,-1,2027-03-15", "Dock,Bo,Lead,1,3/4/27", "Dock,Bo",
  ] {
    expect read("{heading}Mill,Bo,Lead,1,2027-03-15\n{row}", Pipeline(), "new") fails Problem {
      line: 3,
      ..,
    }
  }

  expect read("Name\nMill", Pipeline(), "new") fails Problem { line: 1, .. }
}
