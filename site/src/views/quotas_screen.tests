import test_tabs { css, open_tab }
import ../rules/examples { five_deals_and_quotas, with_quotas }
import ../rules/pipeline { Pipeline }
import ../testing/readings { rows }
import ../testing/setup { open_board, store_board }
import ../testing/steps { edit_quota, review }

with test_tabs

const first_rows: List<Text> = [
  "Ana $100,000.00 $30,000.00 30% $70,000.00 $30,000.00 short 1.1×",
  "Bo $20,000.00 $0.00 0% $1,000.00 $19,000.00 short 0.5×",
  "Whole team $120,000.00 $30,000.00 25% $71,000.00 $49,000.00 short 1.0×",
]

test "everyone's standing is given for one quarter, whichever salesperson is chosen" {
  tab = open_board(five_deals_and_quotas())
  tab.type("Whose deals", "Bo")
  tab.click("Quotas")
  expect rows(tab) == first_rows
  expect tab.texts(css(".verdict > *")) == ["Whole team: $49,000.00 short", "Ana and Bo are short."]

  tab.type("Quarter", "Q2 2027")
  expect rows(tab) == ["Bo No quota $0.00 $15,000.00", "Whole team No quota $0.00 $15,000.00"]
  expect tab.count(css(".verdict")) == 0
  tab.type("Quarter", "All quarters")
  expect tab.is_visible("Quotas for Q1 2027") and rows(tab) == first_rows
  tab.type("Quarter", "Q1 2028")
  expect tab.is_visible("Nobody has a quota or a deal in Q1 2028")
}

test "the next four quarters are on offer, and any with a quota, even in a snapshot" {
  tab = open_board(with_quotas(Pipeline(), Quarter { year: 2025, number: 3 }, [("Cy", 0)]))
  review(tab)
  later = with_quotas(Pipeline(), Quarter { year: 2030, number: 4 }, [("Di", 1)])
  store_board(tab, later)
  expect tab.texts(css("select option")) == [
    "Q3 2025", "Q1 2027", "Q2 2027", "Q3 2027", "Q4 2027", "Q1 2028", "Q4 2030", "All quarters",
    "Whole team", "Cy", "Di",
  ]
}

test "copying from the quarter before fills in the missing quotas, as one step for Undo" {
  tab = open_board(five_deals_and_quotas(), screen: "Quotas")
  tab.type("Quarter", "Q2 2027")
  edit_quota(tab, "Bo", "40k")
  for _ in 0..2 { tab.click("Copy from the quarter before") }
  expect tab.is_visible("Q1 2027 has no quota that Q2 2027 is missing.")
  expect tab.texts(css("tbody button.link")) == ["$100,000.00", "$40,000.00"]
  expect tab.is_visible("Whole team: $125,000.00 short")
  other = open_tab("/?screen=quotas")
  expect rows(other) == first_rows

  tab.click("Undo")
  expect tab.texts(css("tbody button.link")) == ["$40,000.00"]
  expect tab.is_visible("Whole team: $25,000.00 short") and rows(other) == first_rows
}

test "a first quarter copies from the year before, and one Undo takes back all of them" {
  last_year = Quarter { year: 2026, number: 4 }
  tab = open_board(with_quotas(Pipeline(), last_year, [("Cy", 0), ("Di", 5_00)]), screen: "Quotas")
  tab.type("Quarter", "All quarters")
  tab.click("Copy from the quarter before")
  expect tab.texts(css("tbody button.link")) == ["$0.00", "$5.00"]
  tab.click("Undo")
  expect rows(tab).is_empty() and tab.is_disabled("Undo")
}
