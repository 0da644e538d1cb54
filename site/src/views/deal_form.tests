import test_tabs { css, open_tab, role }
import ../rules/examples { edge_deals }
import ../testing/readings { lane }
import ../testing/setup { open_board }
import ../testing/steps { add_deal, edit_deal }

with test_tabs

test "a new deal goes on the board, under its salesperson's usual spelling" {
  tab = open_board(edge_deals())
  add_deal(tab, " Forge ", "1.5k", "ana")
  expect lane(tab, "lead") == ["Yard", "Forge"]
  expect tab.texts(css(".stage-lead .lane-total")) == ["$2,150.00"]
  tab.click("Edit Forge")
  expect tab.value("Salesperson") == "Ana" and tab.value("Closing date") == "2027-03-31"
}

test "the form says what a deal will count for, and Cancel keeps none of it" {
  tab = open_board(edge_deals())
  tab.click("Edit Mill")
  expect tab.value("Amount in dollars") == "10000.01"
  tab.type("Stage", "Negotiation")
  tab.type("Closing date", "2027-04-01")
  expect tab.is_visible("At 75%, it counts for $7,500.01 in Q2 2027.")
  tab.type("Stage", "Lost")
  expect tab.is_visible("A lost deal counts in no quarter.")
  tab.click("Cancel")
  expect lane(tab, "proposal") == ["Mill"]
}

test "a form that's half filled says what it needs" {
  tab = open_board(edge_deals())
  add_deal(tab, " ", "12,50", "")
  expect tab.is_visible("Write the amount as 12500, 12,500.50 or 12.5k.")
  tab.type("Amount in dollars", "12.50")
  expect tab.is_visible("Give the deal a name.")
  tab.type("Name", "MILL")
  expect tab.is_visible("Say whose deal it is.")
  tab.type("Salesperson", "Cy")
  tab.click("Save")
  expect tab.is_visible("Another deal has that name.")
  tab.type("Closing date", "")
  expect tab.is_visible("Choose a closing date.")
  tab.press("escape")
  expect lane(tab, "lead") == ["Yard"]
}

test "a deal can be deleted" {
  tab = open_board(edge_deals())
  tab.click("Edit Yard")
  tab.click("Delete")
  expect lane(tab, "lead").is_empty() and tab.is_visible("Yard is deleted. Undo brings it back.")
}

test "a deal can be handed to a suggested salesperson" {
  tab = open_board(edge_deals())
  tab.click("Edit Yard")
  tab.type("Salesperson", "an")
  tab.click(css("dialog [role=option]", text: "Ana"))
  tab.click("Save")
  tab.type("Whose deals", "Ana")
  expect lane(tab, "lead") == ["Yard"]
}

test "a click on a card opens it, and a drag doesn't" {
  tab = open_board(edge_deals())
  tab.drag(css(".stage-lead .amount"), css(".stage-qualified ul"))
  expect tab.count(role(:dialog)) == 0
  tab.click(css(".stage-qualified .amount"))
  expect tab.value("Name") == "Yard"
}

test "two tabs that edit one deal keep each other's fields" {
  tab = open_board(edge_deals())
  tab.click("Edit Yard")
  edit_deal(open_tab("/"), "Yard", "Stage", "Qualified")
  tab.type("Amount in dollars", "100")
  tab.click("Save")
  expect tab.texts(css(".stage-qualified .amount")) == ["$100"]
}
