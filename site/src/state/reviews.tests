import tasks
import test_tabs { BrowserTab, css, open_tab, wait }
import ../rules/examples { a_deal, day, five_deals, pipeline_of }
import ../rules/pipeline { Pipeline }
import ../rules/stage { Stage }
import ../testing/readings { lane }
import ../testing/setup { open_board }
import ../testing/steps { add_deal, edit_deal, import_rows, review }
import ./fake_shelf { FakeShelf, overlap }

with test_tabs

// People's browsers have snapshots under such keys, and in this form.
const first_key = "snapshots/first"

const first_text = `{"id":"first","taken_at":"2027-02-22T09:00:00.000Z","note":"Kept","pipeline":`
  + `{"deals":[{"id":"Mill","name":"Mill","owner":"Ana","stage":"lead","amount":100000,`
  + `"closes":"2027-03-15"}],"odds":{"lead":12,"qualified":25,"proposal":50,"negotiation":75}}}`

fn open_with_first_snapshot() -> BrowserTab {
  tab = open_board(five_deals())
  tab.store_file(first_key, first_text.bytes)
  tab.reload()
  tab
}

test "no kind of edit changes a byte of a stored snapshot, or adds one" {
  set_time_limit(120s)
  tab = open_with_first_snapshot()
  for stage in Stage.all[1..] {
    tab.press_in("Move Dock", "space")
    tab.press("right")
    tab.press("space")
    expect lane(tab, stage.name).has("Dock")
  }

  add_deal(tab, "Forge", "4k", "Cy")
  for (field, text) in [
    ("Amount in dollars", "1"), ("Salesperson", "Bo"), ("Closing date", "2027-03-20"),
    ("Stage", "Won"), ("Stage", "Lost"), ("Name", "Old Acme"),
  ] {
    edit_deal(tab, "Acme", field, text)
  }

  tab.type("Odds for Lead", "90")
  for control in ["Edit Old Acme", "Delete", "Undo", "Redo"] { tab.click(control) }
  import_rows(tab, "Birch,Bo,Lead,1,2027-03-02")
  expect lane(tab, "lead") == ["Birch", "Forge"]

  wait(1h)
  expect tab.stored_file(first_key)?.text() == first_text
  tab.click("Reviews")
  expect tab.texts(css("tbody tr")) == ["Feb 22, 2027, 9:00 AM Kept $120.00 No quota"]
}

test "a snapshot that there's no room for isn't called saved, and can be tried again" {
  tab = open_with_first_snapshot()
  tab.click("Reviews")
  tab.set_storage_full(true)
  tab.click("Save snapshot")
  tab.type("Note (optional)", "Second")
  tab.click("Save")
  expect tab.has_text(css("dialog .alert"), "The snapshot wasn't saved.")
  expect not tab.is_visible("The snapshot is under Reviews.") and tab.count(css("tbody tr")) == 1

  tab.set_storage_full(false)
  tab.click("Save")
  expect tab.is_visible("The snapshot is under Reviews.")
  tab.reload()
  expect tab.texts(css("tbody .wrap")) == ["Second", "Kept"]
}

test "a snapshot can be deleted to make room" {
  tab = open_with_first_snapshot()
  tab.set_storage_full(true)
  for control in ["Reviews", "Delete Feb 22, 2027, 9:00 AM", "Delete"] { tab.click(control) }
  expect tab.stored_file(first_key) is none
}

test "tabs that save and delete at the same time end up with the same snapshots" {
  tabs = [open_with_first_snapshot(), open_tab("/"), open_tab("/")]
  for tab in tabs { tab.click("Reviews") }
  tabs[0].click("Delete Feb 22, 2027, 9:00 AM")
  for at in 1..3 {
    tabs[at].click("Save snapshot")
    tabs[at].type("Note (optional)", "Tab {at}")
  }

  _ = tasks.map([0, 1, 2], at => tabs[at].click(if at == 0 { "Delete" } else { "Save" }))
  for tab in tabs {
    expect tab.texts(css("tbody .wrap")).sorted() == ["Tab 1", "Tab 2"]
  }
}

test "a second Save, while the first is under way, adds no snapshot" with Shelf = FakeShelf {} {
  tab = open_board(five_deals(), screen: "Reviews")
  tab.click("Save snapshot")
  overlap(() => tab.click("Save"), 500ms, () => tab.press_in("Note (optional)", "enter"))
  wait(1m)
  expect tab.count(css("tbody tr")) == 1 and tab.count(css("dialog")) == 0
}

test "a snapshot that the browser won't erase is reported" with Shelf = FakeShelf {} {
  tab = open_board(five_deals())
  review(tab)
  Shelf.erase.answer_next(:refused)
  for control in ["Reviews", "Delete Mar 1, 2027, 9:00 AM", "Delete"] { tab.click(control) }
  expect tab.count(css("tbody tr")) == 1
  expect tab.is_visible("This browser wouldn't erase 1 snapshot. Try again under Reviews.")
}

fn text_with_acme_at(dollars: Int) -> Text {
  board = [a_deal("Acme", :proposal, dollars * 100), a_deal("Dock", :lead, 10_000_00)]
  json.encode(Snapshot("first", day("2027-03-01").start_of_day(), "", pipeline_of(board)))
}

test "a review shows whatever another tab has left under its id, with no reload" {
  tab = open_board(Pipeline(), screen: "Reviews")
  versions: List<(Text, List<Text>)> = [
    (text_with_acme_at(80_000), ["Mar 1, 2027, 12:00 AM $41,000.00 No quota"]),
    (text_with_acme_at(60_000), ["Mar 1, 2027, 12:00 AM $31,000.00 No quota"]),
    ("damaged", []),
    (first_text, ["Feb 22, 2027, 9:00 AM Kept $120.00 No quota"]),
  ]
  for (text, rows) in versions {
    tab.store_file(first_key, text.bytes)
    expect tab.texts(css("tbody tr:has(button)")) == rows
  }
}
