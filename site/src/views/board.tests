import test_tabs { css, open_tab, wait }
import ../rules/examples { edge_deals }
import ../testing/readings { lane }
import ../testing/setup { open_board }
import ../testing/steps { drag_to, edit_deal, review }

with test_tabs

test "a first visit shows the sample" { expect lane(open_tab("/"), "lost") == ["Foxglove Pharma"] }

test "a dragged deal is weighted by its new stage, and stays there after a reload" {
  tab = open_board(edge_deals())
  tab.type("Quarter", "All quarters")
  expect tab.texts(css(".lane-total"))
    == ["$2,000.00", "$0.00", "$5,000.01", "$6,000.00", "$3,500.00", "Not counted"]
  drag_to(tab, "Yard", "qualified")
  tab.reload()
  expect lane(tab, "qualified") == ["Yard"] and lane(tab, "lead").is_empty()
  expect tab.texts(css(".lane-total"))[..2] == ["$0.00", "$5,000.00"]
}

test "a deal can be moved by the keys, and Escape puts it back" {
  tab = open_board(edge_deals())
  for last_key in ["escape", "space"] {
    expect lane(tab, "lead") == ["Yard"]
    tab.press_in("Move Yard", "space")
    tab.press("right")
    tab.press(last_key)
  }

  expect lane(tab, "qualified") == ["Yard"]
}

test "the figures are for the chosen quarter and salesperson, and leave out what's lost" {
  tab = open_board(edge_deals())
  expect tab.texts(css(".stats dd")) == ["$10,500.01", "$3,500.00", "$33,500.01"]
  tab.type("Whose deals", "Bo")
  expect tab.texts(css(".stats dd")) == ["$2,000.00", "$0.00", "$20,000.00"]
  expect tab.texts(css(".deal-name")) == ["Yard", "Mine"]
  expect tab.texts(css(".lane .count")) == ["1", "0", "0", "0", "0", "1"]
  expect tab.texts(css(".lane-total"))[..5] == ["$2,000.00", "$0.00", "$0.00", "$0.00", "$0.00"]
  tab.type("Quarter", "Q2 2027")
  expect tab.texts(css(".stats dd")) == ["$6,000.00", "$0.00", "$8,000.00"]
}

test "a deal that's postponed off the board says where it went" {
  tab = open_board(edge_deals())
  edit_deal(tab, "Mill", "Closing date", "2027-07-01")
  expect lane(tab, "proposal").is_empty() and tab.is_visible("Mill is under Ana in Q3 2027.")
  tab.click("Show it")
  expect tab.value("Quarter") == "Q3 2027" and lane(tab, "proposal") == ["Mill"]
}

test "a deal that's won early can be counted today" {
  tab = open_board(edge_deals())
  tab.type("Quarter", "Q2 2027")
  if each(true, false) {
    drag_to(tab, "Quay", "won")
  } else {
    edit_deal(tab, "Quay", "Stage", "Won")
  }

  tab.click("Close it today")
  tab.type("Quarter", "Q1 2027")
  expect tab.texts(css(".stage-won .lane-total")) == ["$11,500.00"]
}

test "a deal that's closed today gets today's date, even just after midnight" {
  tab = open_board(edge_deals())
  wait(7m)
  tab.reload()
  wait(14h + 55m)  // It's now 12:02 AM, and the page last looked at the clock at 11:57 PM.
  tab.type("Quarter", "All quarters")
  edit_deal(tab, "Quay", "Stage", "Won")
  for control in ["Close it today", "Edit Quay"] { tab.click(control) }
  expect tab.value("Closing date") == "2027-03-02"
}

test "a win that has been undone isn't closed today" {
  tab = open_board(edge_deals())
  tab.type("Quarter", "Q2 2027")
  edit_deal(tab, "Quay", "Stage", "Won")
  tab.click("Undo")
  tab.click("Close it today")
  expect lane(tab, "negotiation") == ["Quay"]
}

test "an open deal in a past quarter isn't forgotten" {
  tab = open_board(edge_deals())
  edit_deal(tab, "Mill", "Closing date", "2026-12-31")
  expect tab.is_visible("1 open deal is overdue outside Q1 2027.")
  tab.click("Show all quarters")
  expect tab.texts(css(".deal .badge")) == ["Overdue"] and lane(tab, "proposal") == ["Mill"]
}

test "an empty board says what to do" {
  tab = open_board(Pipeline())
  tab.reload()
  expect tab.has_text(css(".notice"), "There are no deals here yet.")
}

test "the board says how far the forecast has moved since the last review, and links to why" {
  tab = open_board(edge_deals())
  review(tab)
  edit_deal(tab, "Yard", "Stage", "Lost")
  expect tab.texts(css(".stats dd"))[..2] == ["$8,500.01", "−$2,000.00"]
  review(tab)
  expect tab.texts(css(".stats dd"))[..2] == ["$8,500.01", "$0.00"]
  tab.click("Why?")
  expect tab.is_visible("The Q1 2027 forecast held at $8,500.01")
  tab.back()
  expect lane(tab, "lost") == ["Yard", "Mine"]
}

test "a deal lands where it's dropped" {
  tab = open_board(edge_deals())
  tab.hover("Edit Mill")
  tab.pointer_down()
  for y in [20.0, 10.0] { tab.point_at(css(".stage-lead ul"), 60.0, y) }
  tab.pointer_up()
  expect lane(tab, "lead") == ["Mill", "Yard"]
}

test "a new deal starts in the quarter and with the salesperson that are showing" {
  tab = open_board(edge_deals())
  tab.type("Quarter", "Q2 2027")
  tab.type("Whose deals", "Bo")
  tab.click("Add deal")
  expect tab.value("Closing date") == "2027-06-30" and tab.value("Salesperson") == "Bo"
}

test "a board that's left open overnight notices what's overdue" {
  tab = open_board(edge_deals())
  edit_deal(tab, "Mill", "Closing date", "2027-03-01")
  expect not tab.is_visible("Overdue")
  wait(16h)
  expect tab.is_visible("Overdue")
}
