// Names are matched alike, in each form, in the search and in an import.
import test_tabs { css }
import ../rules/examples { a_deal, five_deals_and_quotas, pipeline_of }
import ../testing/readings { dialog_alerts, gaps, lane, on_offer, salespeople }
import ../testing/setup { open_board, open_reviewed }
import ../testing/steps { add_deal, edit_deal, import_rows, rename, review }

with test_tabs

test "the search and both of the form's names match any spelling" {
  tab = open_board(pipeline_of([a_deal("Macy’s Ltd", :lead, 1, owner: "Al O'Neil")]))
  tab.type("Find a deal", "macy's\u{a0}l")
  expect tab.texts(css("[role=option]")) == ["Macy’s Ltd Q1 2027"]
  for key in ["escape", "escape"] { tab.press(key) }
  tab.click("Add deal")
  tab.type("Salesperson", "al\u{a0}o’neil")
  expect tab.texts(css("dialog [role=option]")) == ["Al O'Neil"]
  tab.type("Amount in dollars", "1k")
  for (name, problem) in [
    ("MACY'S\u{a0}LTD", "Another deal has that name."),
    ("\u{200b}", "Give the deal a name."),
  ] {
    tab.type("Name", name)
    tab.click("Save")
    expect dialog_alerts(tab) == [problem]
  }

  tab.type("Name", "Gum")
  tab.click("Save")
  expect lane(tab, "lead") == ["Macy’s Ltd", "Gum"] and on_offer(tab) == ["Al O'Neil"]
}

test "a deal that's imported again under another spelling counts once, unless an accent differs" {
  set_time_limit(120s)
  tab = open_reviewed(five_deals_and_quotas(), screen: "Changes")
  (first, second, added, forecast) = each(
    ("Gum Ltd", "Gum\u{a0}Ltd", 1, "$40,000.00 to $111,000.00"),
    ("Macy's", "Macy’s", 1, "$40,000.00 to $111,000.00"),
    ("Işık Ltd", "IŞIK LTD", 1, "$40,000.00 to $111,000.00"),
    ("Cafe", "Café", 2, "$80,000.00 to $151,000.00"),
  )
  for name in [first, second] { import_rows(tab, "{name},Bo,Won,40000,2027-03-25") }

  expect tab.texts(css(".headline")) == ["The Q1 2027 forecast rose by {forecast}"]
  expect tab.texts(css(".wide tbody .signed")) == List.filled(added, "+$40,000.00")
  tab.click("Board")
  tab.type("Quarter", "All quarters")
  expect tab.count(css(".deal")) == 5 + added
}

test "another spelling of someone's name is that person in an import, and is taken in a rename" {
  set_time_limit(120s)
  tab = open_reviewed(five_deals_and_quotas())
  (name, other) =
    each(("Bo Lee", "Bo\u{a0}Lee"), ("Bo Lee", "Bo Lee\u{200b}"), ("Ali Yılmaz", "ALİ YILMAZ"))
  tab.click("Quotas")
  rename(tab, "Bo", name)
  import_rows(tab, "Gum,{other},Won,40000,2027-03-25")
  expect salespeople(tab).filter(shown => shown != "Ana") == [name]
  expect gaps(tab).sorted() == ["$21,000.00 over", "$30,000.00 short", "$9,000.00 short"]
  rename(tab, "Ana", other)
  expect dialog_alerts(tab) == ["Another salesperson is called {name}."]
}

test "someone with nothing left keeps their spelling, if they're in a snapshot or still chosen" {
  set_time_limit(120s)
  tab = open_board(pipeline_of([a_deal("Mill", :lead, 1, owner: "McAdam")]))
  if each(true, false) { review(tab) } else { tab.type("Whose deals", "McAdam") }
  for control in ["Edit Mill", "Delete"] { tab.click(control) }
  if each(true, false) {
    add_deal(tab, "Gum", "1k", "mcadam")
  } else {
    import_rows(tab, "Gum,mcadam,Lead,1,2027-03-25")
  }

  expect on_offer(tab) == ["McAdam"] and lane(tab, "lead") == ["Gum"]
}

test "editing a deal doesn't hand it to someone who has the other spelling of its name" {
  tab = open_board(pipeline_of([
    a_deal("Mill", :lead, 1, owner: "Cy"),
    a_deal("Dock", :lead, 1, owner: "cy"),
  ]))
  edit_deal(tab, "Dock", "Amount in dollars", "2")
  tab.type("Whose deals", "cy")
  expect lane(tab, "lead") == ["Dock"]
}

test "a deal that was saved apart from one whose name matches can be edited, and keeps its name" {
  tab = open_board(pipeline_of([a_deal("Gum Ltd", :lead, 1), a_deal("Gum\u{a0}Ltd", :won, 1)]))
  tab.click(css(".stage-won .deal-name"))
  tab.type("Amount in dollars", "2k")
  tab.click("Save")
  expect tab.texts(css(".amount")) == ["$0.01", "$2,000"]
  tab.click(css(".stage-won .deal-name"))
  expect tab.value("Name") == "Gum\u{a0}Ltd"
}
