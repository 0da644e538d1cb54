import test_tabs { BrowserTab, css }
import ../rules/deal { Deal }
import ../rules/examples { five_deals, five_deals_and_quotas, heading, pipeline_of }
import ../rules/pipeline { Pipeline }
import ../testing/readings { dialog_alerts, lane, rows }
import ../testing/setup { open_board, open_reviewed, stored_json }
import ../testing/steps { choose_file, exported, import_rows, import_sheet, review }

with test_tabs

// Q1 is forecast at 40,000 + 1,000 = $41,000. Unlike other boards', these ids aren't the names.
fn acme_and_dock() -> Pipeline {
  usual = five_deals().deals
  pipeline_of([Deal { ..usual[0], id: "a1" }, Deal { ..usual[2], id: "d2" }])
}

fn expect_refusal(tab: BrowserTab, sheet: [u8], problem: Str) {
  saved = stored_json(tab)
  import_sheet(tab, sheet)
  expect dialog_alerts(tab) == ["Nothing was imported. {problem}"]
  tab.click("Close")
  expect stored_json(tab) == saved and tab.is_visible("Nothing changed.")
}

test "an edited export is imported as one step, and its deals keep their history" {
  tab = open_board(five_deals())
  review(tab)
  tab.click("Changes")
  edited = exported(tab).replace("Dock,Bo,Lead", "Dock,Bo,Won") + "Forge,Cy,Lead,4k,2027-03-20,"
  import_sheet(tab, edited.replace("4k", "soon"))
  expect tab.is_visible("Nothing was imported. Line 7: Write the amount as 12500.50.")
  choose_file(tab, ".csv", edited)
  expect tab.is_visible("Added 1 deal and updated 1.")
  expect tab.texts(css("tbody .badge, .sum")) == ["New", "Won", "Sum of 2 changes +$9,400.00"]
  tab.click("Undo")
  expect tab.is_visible("Nothing changed.")
}

test "a deal that's renamed in a sheet keeps its history, and counts once" {
  tab = open_reviewed(acme_and_dock(), screen: "Changes")
  import_sheet(tab, exported(tab).replace("Acme", "Acme renewal").replace("80000.00", "90000"))
  expect tab.texts(css(".headline")) == ["The Q1 2027 forecast rose by $5,000.00 to $46,000.00"]
  expect tab.is_visible("Added 0 deals and updated 1.")
  expect rows(tab) == ["Acme renewal Ana Resized $80,000 → $90,000, at 50% +$5,000.00"]
  expect tab.texts(css(".step.total")) == ["Mar 1 $41,000.00", "Now $46,000.00"]
  for control in ["Undo", "Board"] { tab.click(control) }
  expect lane(tab, "proposal") == ["Acme"]
  expect tab.texts(css(".stage-proposal .amount")) == ["$80,000"]
}

test "two deals can swap names, but one can't take a name that the other keeps" {
  tab = open_reviewed(acme_and_dock(), screen: "Changes")
  sheet = exported(tab)
  just_acme = sheet.lines()[..2].join("\n")
  expect_refusal(tab, just_acme.replace("Acme", "dock"), "Line 2: Another deal has that name.")
  import_sheet(tab, sheet.replace("Acme,Ana", "Dock,Ana").replace("Dock,Bo", "Acme,Bo"))
  expect tab.is_visible("Added 0 deals and updated 2.") and tab.is_visible("Nothing changed.")
  tab.click("Board")
  expect lane(tab, "proposal") == ["Dock"] and lane(tab, "lead") == ["Acme"]
}

test "a new row can have a renamed deal's old name, but not its Id" {
  tab = open_reviewed(acme_and_dock(), screen: "Changes")
  sheet = exported(tab).replace("Acme", "Acme 2026") + "Acme,Ana,Lead,5000,2027-03-30,"
  expect_refusal(tab, "{sheet}a1", "Line 4: An earlier line is for the same deal.")
  import_sheet(tab, sheet)
  expect tab.is_visible("Added 1 deal and updated 1.")
  expect rows(tab) == ["Acme Ana New $5,000 at Lead 10% +$500.00"]
}

test "a row with no Id, or an unknown one, is matched by name" {
  tab = open_reviewed(acme_and_dock(), screen: "Changes")
  row = "Acme,Ana,Negotiation,80000,2027-03-15"
  import_sheet(tab, each("{heading}\n{row}", "{heading},Id\n{row},zzz"))
  expect rows(tab) == ["Acme Ana Advanced Proposal 50% → Negotiation 75% +$20,000.00"]
}

test "an import refuses a date before 1900" {
  tab = open_reviewed(acme_and_dock(), screen: "Changes")
  sheet = "{heading}\nAcme,Ana,Negotiation,80000,"
  for date in ["0027-03-15", "1899-12-31"] {
    expect_refusal(tab, "{sheet}{date}", "Line 2: The closing date is before 1900-01-01.")
  }

  import_sheet(tab, "{sheet}1900-01-01")
  expect rows(tab) == ["Acme Ana Pulled in Mar 15 → Jan 1, into Q1 1900 −$40,000.00"]
}

test "a file that can't be imported changes nothing, and is refused for its first fault" {
  set_time_limit(120s)
  tab = open_reviewed(five_deals_and_quotas(), screen: "Changes")
  expect_refusal(tab, heading, "The file has no deals.")
  no_stage = "{heading.replace("Stage,", "")}\nGum,Bo,1,2027-03-25"
  expect_refusal(tab, no_stage, "Line 1: There's no Stage column.")
  for (row, problem) in [
    (",Bo,Maybe,1,2027-03-25", "Name is blank."),
    ("Gum,Bo,Maybe,soon,2027-03-25", "The stage isn't one of the board's."),
    ("Gum,\u{a0},Lead,1,2027-03-25", "Salesperson is blank."),
  ] {
    expect_refusal(tab, "{heading}\n{row}", "Line 2: {problem}")
  }

  expect_refusal(tab, [78, 97, 233, 10], "Save the file as CSV in UTF-8.")
}

test "an import that there's no room for says that it isn't saved" {
  tab = open_board(five_deals())
  tab.set_storage_full(true)
  import_rows(tab, "Forge,Cy,Lead,1,2027-03-20")
  expect tab.has_text(css("body"), "Added 1 deal and updated 0, but that isn't saved")
}
