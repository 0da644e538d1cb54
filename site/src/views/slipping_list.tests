import test_tabs { css }
import ../rules/examples { edge_deals }
import ../testing/setup { open_board }
import ../testing/steps { edit_deal, review }

with test_tabs

const nothing_flagged = "No open deal has been postponed at two reviews."

test "a deal is flagged at its second slip, even in the quarter that it has left" {
  tab = open_board(edge_deals())
  for date in ["2027-03-16", "2027-04-05"] {
    expect tab.count(css(".deal .badge")) == 0
    review(tab)
    edit_deal(tab, "Mill", "Closing date", date)
  }

  tab.click("Changes")
  expect tab.texts(css(".slipping :is(h3, .badge, p, li)")) == [
    "Mill", "Slipped 2 times", "Ana · $10,000.01 · Proposal",
    "Mar 15, 2027", "Mar 16, 2027 1 day later", "Apr 5, 2027 20 days later",
  ]

  tab.click("Copy as text")
  expect (tab.copied() else "").ends_with("Mill has slipped 2 times, and is now due Apr 5, 2027.")
  tab.type("Whose deals", "Bo")
  expect tab.is_visible(nothing_flagged)
  tab.type("Whose deals", "Ana")

  // By the second review, it had only slipped once.
  tab.type("Compare from", "Mar 1, 2027, 9:00 AM")
  tab.type("Compare to", "Mar 2, 2027, 9:00 AM")
  expect tab.is_visible(nothing_flagged)
  tab.click("Board")
  tab.type("Quarter", "Q2 2027")
  expect tab.texts(css(".deal .badge")) == ["Slipped 2 times"]
}

test "two edits between reviews are one slip" {
  tab = open_board(edge_deals())
  review(tab)
  for date in ["2027-03-16", "2027-03-17"] { edit_deal(tab, "Mill", "Closing date", date) }
  tab.click("Changes")
  expect tab.is_visible(nothing_flagged) and tab.is_visible("Mar 15 → Mar 17, still in Q1 2027")
}
