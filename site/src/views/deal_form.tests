import test_tabs { css, open_tab, role }
import ../rules/examples { a_deal, edge_deals, pipeline_of }
import ../testing/readings { dialog_alerts, forecasts, lane, on_offer }
import ../testing/setup { open_board, stored_json }
import ../testing/steps { add_deal, edit_deal, import_rows, review }

with test_tabs

test "a new deal goes on the board, under its salesperson's usual spelling" {
  tab = open_board(edge_deals())
  add_deal(tab, " Forge ", "1.5k", "ana")
  expect lane(tab, "lead") == ["Yard", "Forge"]
  expect tab.texts(css(".stage-lead .lane-total")) == ["$2,150.00"]
  tab.click("Edit Forge")
  expect tab.value("Salesperson") == "Ana" and tab.value("Closing date") == "2027-03-31"
}

test "the form says what a deal will count for, and Cancel keeps none of it" {
  tab = open_board(edge_deals())
  tab.click("Edit Mill")
  expect tab.value("Amount in dollars") == "10000.01"
  tab.type("Stage", "Negotiation")
  tab.type("Closing date", "2027-04-01")
  expect tab.is_visible("At 75%, it counts for $7,500.01 in Q2 2027.")
  tab.type("Stage", "Lost")
  expect tab.is_visible("A lost deal counts in no quarter.")
  tab.click("Cancel")
  expect lane(tab, "proposal") == ["Mill"]
}

test "a form that's half filled says what it needs" {
  tab = open_board(edge_deals())
  add_deal(tab, " ", "12,50", "")
  expect tab.is_visible("Write the amount as 12500, 12,500.50 or 12.5k.")
  tab.type("Amount in dollars", "12.50")
  expect tab.is_visible("Give the deal a name.")
  tab.type("Name", "MILL")
  expect tab.is_visible("Say whose deal it is.")
  tab.type("Salesperson", "Cy")
  tab.click("Save")
  expect tab.is_visible("Another deal has that name.")
  tab.type("Closing date", "")
  expect tab.is_visible("Choose a closing date.")
  tab.press("escape")
  expect lane(tab, "lead") == ["Yard"]
}

test "a deal can be deleted" {
  tab = open_board(edge_deals())
  tab.click("Edit Yard")
  tab.click("Delete")
  expect lane(tab, "lead").is_empty() and tab.is_visible("Yard is deleted. Undo brings it back.")
}

test "a deal can be handed to a suggested salesperson" {
  tab = open_board(edge_deals())
  tab.click("Edit Yard")
  tab.type("Salesperson", "an")
  tab.click(css("dialog [role=option]", text: "Ana"))
  tab.click("Save")
  tab.type("Whose deals", "Ana")
  expect lane(tab, "lead") == ["Yard"]
}

test "a click on a card opens it, and a drag doesn't" {
  tab = open_board(edge_deals())
  tab.drag(css(".stage-lead .amount"), css(".stage-qualified ul"))
  expect tab.count(role(:dialog)) == 0
  tab.click(css(".stage-qualified .amount"))
  expect tab.value("Name") == "Yard"
}

test "two tabs that edit one deal keep each other's fields" {
  tab = open_board(edge_deals())
  tab.click("Edit Yard")
  edit_deal(open_tab("/"), "Yard", "Stage", "Qualified")
  tab.type("Amount in dollars", "100")
  tab.click("Save")
  expect tab.texts(css(".stage-qualified .amount")) == ["$100"]
}

test "the form and an import each take just the dates from 1900 on" {
  set_time_limit(120s)
  tab = open_board(edge_deals())
  tab.type("Quarter", "All quarters")
  way = each("form", "import")
  for date in ["0001-01-01", "0202-06-30", "1899-12-31", "1900-01-01", "9999-12-31"] {
    if way == "form" {
      edit_deal(tab, "Yard", "Closing date", date)
    } else {
      import_rows(tab, "Yard,Bo,Lead,1,{date}")
    }

    is_allowed = date >= "1900"
    expect stored_json(tab).contains(date) == is_allowed
    if not is_allowed {
      tab.click(if way == "form" { "Cancel" } else { "Close" })
    }
  }
}

test "a deal and a snapshot that were saved with an earlier date still open" {
  tab = open_board(pipeline_of([a_deal("Acme", :proposal, 80_000_00, closes: "0027-03-15")]))
  review(tab)
  tab.visit("/?screen=reviews")
  tab.type("Quarter", "Q1 27")
  expect forecasts(tab) == ["$40,000.00 Mar 1", "$40,000.00 Now"]
}

test "someone with nothing left keeps their spelling, if they're in a snapshot or still chosen" {
  set_time_limit(120s)
  tab = open_board(pipeline_of([a_deal("Mill", :lead, 1, owner: "McAdam")]))
  if each(true, false) { review(tab) } else { tab.type("Whose deals", "McAdam") }
  for control in ["Edit Mill", "Delete"] { tab.click(control) }
  if each(true, false) {
    add_deal(tab, "Gum", "1k", "mcadam")
  } else {
    import_rows(tab, "Gum,mcadam,Lead,1,2027-03-25")
  }

  expect on_offer(tab) == ["McAdam"] and lane(tab, "lead") == ["Gum"]
}

test "editing a deal doesn't hand it to someone who has the other spelling of its name" {
  tab = open_board(pipeline_of([
    a_deal("Mill", :lead, 1, owner: "Cy"),
    a_deal("Dock", :lead, 1, owner: "cy"),
  ]))
  edit_deal(tab, "Dock", "Amount in dollars", "2")
  tab.type("Whose deals", "cy")
  expect lane(tab, "lead") == ["Dock"]
}

test "the search and both of the form's names match any spelling" {
  tab = open_board(pipeline_of([a_deal("Macy’s Ltd", :lead, 1, owner: "Al O'Neil")]))
  tab.type("Find a deal", "macy's\u{a0}l")
  expect tab.texts(css("[role=option]")) == ["Macy’s Ltd Q1 2027"]
  for key in ["escape", "escape"] { tab.press(key) }
  tab.click("Add deal")
  tab.type("Salesperson", "al\u{a0}o’neil")
  expect tab.texts(css("dialog [role=option]")) == ["Al O'Neil"]
  tab.type("Amount in dollars", "1k")
  for (name, problem) in [
    ("MACY'S\u{a0}LTD", "Another deal has that name."),
    ("\u{200b}", "Give the deal a name."),
  ] {
    tab.type("Name", name)
    tab.click("Save")
    expect dialog_alerts(tab) == [problem]
  }

  tab.type("Name", "Gum")
  tab.click("Save")
  expect lane(tab, "lead") == ["Macy’s Ltd", "Gum"] and on_offer(tab) == ["Al O'Neil"]
}

test "a deal that was saved apart from one whose name matches can be edited, and keeps its name" {
  tab = open_board(pipeline_of([a_deal("Gum Ltd", :lead, 1), a_deal("Gum\u{a0}Ltd", :won, 1)]))
  tab.click(css(".stage-won .deal-name"))
  tab.type("Amount in dollars", "2k")
  tab.click("Save")
  expect tab.texts(css(".amount")) == ["$0.01", "$2,000"]
  tab.click(css(".stage-won .deal-name"))
  expect tab.value("Name") == "Gum\u{a0}Ltd"
}
