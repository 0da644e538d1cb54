import test_tabs { BrowserTab, css }
import ../rules/examples { five_deals, five_deals_and_quotas }
import ../testing/readings { salespeople }
import ../testing/setup { open_board, open_reviewed }
import ../testing/steps { edit_deal, review }
import ./fake_shelf { FakeShelf, overlap }
import ./shelf { Shelf }

with test_tabs

fn asks_at_a_reload(tab: BrowserTab) -> Bool {
  tab.reload()
  tab.browser_messages() == ["Leave site?"]
}

test "an edit that there was no room for isn't lost without a question" {
  tab = open_board(five_deals())
  tab.set_storage_full(true)
  edit_deal(tab, "Dock", "Amount in dollars", "1m")
  tab.click("Forecast")
  expect asks_at_a_reload(tab)
}

test "whatever has been entered in a form isn't lost without a question" {
  tab = open_board(five_deals())
  (button, field, text) = each(
    ("Add deal", "Name", "Forge"),
    ("Edit Dock", "Amount in dollars", "1"),
    ("Edit Dock", "Closing date", "2027-03-21"),
    ("Edit Dock", "Salesperson", "Cy"),
    ("Edit Dock", "Stage", "Won"),
    ("Save snapshot", "Note (optional)", "For the board"),
  )
  tab.click(button)
  tab.type(field, text)
  expect asks_at_a_reload(tab)
}

test "a changed quota isn't lost without a question, in its form or for want of room" {
  tab = open_board(five_deals())
  for control in ["Quotas", "Edit Bo's quota"] { tab.click(control) }
  tab.type("Amount in dollars", "1k")
  if each(false, true) {
    tab.set_storage_full(true)
    tab.click("Save")
    expect tab.texts(css("tbody button.link")) == ["No quota", "$1,000.00"]
    expect tab.has_text(css("body"), "Your changes couldn't be saved on this device.")
  }

  expect asks_at_a_reload(tab)
}

test "a new name isn't lost without a question, in its form or for want of room" {
  tab = open_board(five_deals())
  for control in ["Forecast", "Rename Bo"] { tab.click(control) }
  tab.type("Name", "Abe")
  if each(false, true) {
    tab.set_storage_full(true)
    tab.click("Save")
    expect salespeople(tab) == ["Abe", "Ana"]
    expect tab.has_text(css("body"), "Your changes couldn't be saved on this device.")
  }

  expect asks_at_a_reload(tab)
}

test "Back asks too, since it closes a deal's form" {
  tab = open_board(five_deals())
  for control in ["Forecast", "Board", "Edit Dock"] { tab.click(control) }
  tab.type("Name", "Pier")
  tab.back()
  expect tab.browser_messages() == ["Leave without saving this deal?"]
  expect tab.value("Name") == "Pier"
}

test "Back asks about a changed quota or name, and not about a form with nothing typed" {
  tab = open_reviewed(five_deals_and_quotas())
  for control in ["Quotas", "Edit Bo's quota"] { tab.click(control) }
  tab.type("Amount in dollars", "25k")
  tab.back()
  expect tab.browser_messages() == ["Leave without saving this quota?"]
  expect tab.value("Amount in dollars") == "25k"

  for control in ["Cancel", "Rename Bo"] { tab.click(control) }
  tab.type("Name", "Abe")
  tab.back()
  expect tab.browser_messages()[1..] == ["Leave without saving this name?"]
  expect tab.value("Name") == "Abe"

  for control in ["Cancel", "Rename Bo"] { tab.click(control) }
  tab.back()
  expect tab.browser_messages().size == 2 and tab.texts(css("h1")) == ["Pipeline"]
}

test "no save is cut short without a question" with Shelf = FakeShelf {} {
  tab = open_board(five_deals())
  (controls, last): (List<Text>, Text) =
    each((["Save snapshot"], "Save"), (["Your data", "Load the sample"], "Replace everything"))
  for control in controls { tab.click(control) }
  overlap(() => tab.click(last), 500ms, () => tab.reload())
  expect tab.browser_messages() == ["Leave site?"]
}

test "nothing is asked once everything is saved" {
  tab = open_board(five_deals())
  for is_full in [true, false] {
    tab.set_storage_full(is_full)
    edit_deal(tab, "Dock", "Amount in dollars", if is_full { "1m" } else { "2m" })
  }

  review(tab)
  tab.click(each("Edit Dock", "Add deal"))
  expect not asks_at_a_reload(tab)
}
