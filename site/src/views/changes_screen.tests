import test_tabs { BrowserTab, css }
import ../rules/examples { a_deal, edge_deals, five_deals, five_deals_and_quotas, pipeline_of }
import ../testing/setup { open_board, open_reviewed }
import ../testing/steps { add_deal, drag_to, edit_deal, review }

with test_tabs

// Q1 goes from $10,500.01 to 400 + 9,000 + 3,500 = $12,900, and Q2 from $6,000 to $2,000.
fn after_a_busy_week() -> BrowserTab {
  tab = open_board(edge_deals())
  review(tab)
  add_deal(tab, "Forge", "4k", "Cy")
  edit_deal(tab, "Mill", "Amount in dollars", "12k")
  edit_deal(tab, "Mill", "Stage", "Negotiation")
  edit_deal(tab, "Yard", "Closing date", "2027-04-01")
  tab.type("Quarter", "Q2 2027")
  edit_deal(tab, "Quay", "Stage", "Lost")
  tab.type("Quarter", "Q1 2027")
  tab.click("Changes")
  tab
}

fn headline(tab: BrowserTab) -> Text { tab.texts(css(".headline")).join("") }

test "the listed changes add up to the difference, in each quarter" {
  tab = after_a_busy_week()
  expect headline(tab) == "The Q1 2027 forecast rose by $2,399.99 to $12,900.00"
  expect tab.texts(css("tbody tr, .sum")) == [
    "Forge Cy New $4,000 at Lead 10% +$400.00",
    "Mill Ana Advanced Proposal 50% → Negotiation 75% +$3,000.00",
    "Mill Ana Resized $10,000.01 → $12,000, at 50% +$999.99",
    "Yard Bo Postponed Mar 31 → Apr 1, into Q2 2027 −$2,000.00",
    "Sum of 4 changes +$2,399.99",
  ]

  tab.type("Quarter", "Q2 2027")
  tab.type("Whose deals", "Bo")
  expect headline(tab) == "Bo's Q2 2027 forecast fell by $4,000.00 to $2,000.00"
  expect tab.texts(css("tbody tr, .sum")) == [
    "Yard Bo Postponed Mar 31 → Apr 1, into Q2 2027 +$2,000.00",
    "Quay Bo Lost Was $8,000 at Negotiation 75% −$6,000.00",
    "Sum of 2 changes −$4,000.00",
  ]
}

test "a win, new odds and a deletion are accounted for too" {
  tab = open_board(edge_deals())
  review(tab)
  tab.type("Odds for Lead", "5")
  edit_deal(tab, "Mill", "Stage", "Won")
  tab.click("Edit Farm")
  tab.click("Delete")
  tab.click("Changes")
  expect tab.texts(css("tbody tr, .sum")) == [
    "Mill Ana Won Proposal 50% → Won 100% +$5,000.00",
    "Yard Bo Odds changed Lead 10% → Lead 5% −$1,000.00",
    "Farm Ana Deleted $3,500 at Won 100% −$3,500.00",
    "Sum of 3 changes +$500.00",
  ]
}

test "a salesperson's account covers the deals that changed hands" {
  tab = open_board(edge_deals())
  review(tab)
  tab.type("Quarter", "All quarters")
  edit_deal(tab, "Quay", "Closing date", "2027-03-30")
  edit_deal(tab, "Mill", "Salesperson", "Bo")
  edit_deal(tab, "Yard", "Salesperson", "Ana")
  edit_deal(tab, "Yard", "Stage", "Lost")
  tab.visit("/?screen=changes")
  tab.type("Whose deals", "Bo")
  expect tab.texts(css("tbody tr, .sum")) == [
    "Quay Bo Pulled in Apr 1 → Mar 30, into Q1 2027 +$6,000.00",
    "Yard Bo Lost Was $20,000 at Lead 10% −$2,000.00",
    "Mill Bo Reassigned Ana → Bo +$5,000.01",
    "Sum of 3 changes +$9,000.01",
  ]
}

test "the account can be copied as text" {
  tab = after_a_busy_week()
  tab.type("Quarter", "Q2 2027")
  tab.click("Copy as text")
  expect tab.copied() == """
    The Q2 2027 forecast fell by $4,000.00 to $2,000.00.

    Mar 1: $6,000.00
    Postponed: +$2,000.00
      Yard: +$2,000.00 (Mar 31 → Apr 1, into Q2 2027)
    Lost: −$6,000.00
      Quay: −$6,000.00 (Was $8,000 at Negotiation 75%)
    Now: $2,000.00
    """
}

test "just after a review, it's compared with the one before, and any two can be chosen" {
  tab = after_a_busy_week()
  review(tab, note: "Second")
  expect headline(tab) == "The Q1 2027 forecast rose by $2,399.99 to $12,900.00"
  tab.click("Board")
  edit_deal(tab, "Forge", "Stage", "Lost")
  tab.click("Changes")
  expect headline(tab) == "The Q1 2027 forecast fell by $400.00 to $12,500.00"
  tab.type("Compare from", "Mar 1, 2027, 9:00 AM")
  expect headline(tab) == "The Q1 2027 forecast rose by $1,999.99 to $12,500.00"
  tab.type("Compare to", "Mar 2, 2027, 9:00 AM · Second")
  expect headline(tab) == "The Q1 2027 forecast rose by $2,399.99 to $12,900.00"

  // A start that isn't before the end moves the end to now.
  tab.type("Compare from", "Mar 2, 2027, 9:00 AM · Second")
  expect headline(tab) == "The Q1 2027 forecast fell by $400.00 to $12,500.00"
}

test "it says when there's no snapshot, and when nothing has changed" {
  tab = open_board(edge_deals(), screen: "Changes")
  expect tab.is_visible("There's nothing to compare yet")
  review(tab)
  expect headline(tab) == "The Q1 2027 forecast held at $10,500.01"
  expect tab.is_visible("Nothing changed.")
}

test "the waterfall leads from one forecast to the other" {
  tab = after_a_busy_week()
  expect tab.texts(css(".step")) == [
    "Mar 1 $10,500.01", "New +$400.00", "Advanced +$3,000.00", "Resized +$999.99",
    "Postponed −$2,000.00", "Won $0.00", "Lost $0.00", "Now $12,900.00",
  ]

  // The axis runs from $8,000 to $14,900, so $12,900 is 71% of the way up.
  expect tab.has_text(css(".caption"), "The axis starts at $8,000.")
  expect tab.attribute(css(".loss .track"), "style") == "--from: 100%; --to: 71%;"

  tab.click("Postponed −$2,000.00")
  expect tab.texts(css("tbody .badge, .sum")) == ["Postponed", "Sum of 1 change −$2,000.00"]
  tab.click("Show all")
  expect tab.count(css("tbody .badge")) == 4
}

test "a list that runs to a second page still adds up to the difference" {
  tab = open_board(pipeline_of(List.filled_by(30, at => a_deal("Deal {at}", :lead, 100_00))))
  review(tab)
  tab.type("Odds for Lead", "11")
  tab.click("Changes")
  tab.type("Quarter", "All quarters")
  expect headline(tab) == "The total forecast rose by $30.00 to $330.00"
  on_first_page = tab.texts(css("tbody .signed"))
  tab.click("Next page")
  expect on_first_page + tab.texts(css("tbody .signed")) == List.filled(30, "+$1.00")
  expect tab.texts(css(".sum")) == ["Sum of 30 changes +$30.00"]
}

test "a reason that has no deals doesn't say that nothing changed" {
  tab = after_a_busy_week()
  tab.click("New +$400.00")
  tab.type("Quarter", "Q2 2027")
  expect not tab.is_visible("Nothing changed.")
  expect tab.is_visible("No change has this reason.")
}

test "a deal that's added and closed between two reviews is under Won or Lost" {
  set_time_limit(120s)
  tab = open_reviewed(five_deals())
  for (name, stage, amount, date) in [
    ("Gum", "Won", "30000", "2027-03-01"), ("Cedar", "Lost", "20000", "2027-03-20"),
  ] {
    add_deal(tab, name, amount, "Bo")
    edit_deal(tab, name, "Closing date", date)
    edit_deal(tab, name, "Stage", stage)
  }

  for control in ["Changes", "Copy as text"] { tab.click(control) }
  expect tab.texts(css("tbody tr, .sum")) == [
    "Gum Bo Won New deal of $30,000 +$30,000.00",
    "Cedar Bo Lost New deal of $20,000 $0.00",
    "Sum of 2 changes +$30,000.00",
  ]
  expect tab.copied() == """
    The Q1 2027 forecast rose by $30,000.00 to $101,000.00.

    Mar 1: $71,000.00
    Won: +$30,000.00
      Gum: +$30,000.00 (New deal of $30,000)
    Lost: $0.00
      Cedar: $0.00 (New deal of $20,000)
    Now: $101,000.00
    """
  tab.type("Whose deals", "Ana")
  expect tab.is_visible("Nothing changed.")
}

test "a deal that's dragged back is under Moved back, or under Reopened if it was closed" {
  set_time_limit(120s)
  tab = open_reviewed(five_deals_and_quotas())
  for (name, stage) in [("Acme", "lead"), ("Birch", "negotiation"), ("Elm", "qualified")] {
    drag_to(tab, name, stage)
  }

  for control in ["Changes", "Copy as text"] { tab.click(control) }
  expect (tab.copied() else "").starts_with("""
    The Q1 2027 forecast fell by $27,000.00 to $44,000.00.

    Mar 1: $71,000.00
    Moved back: −$32,000.00
      Acme: −$32,000.00 (Proposal 50% → Lead 10%)
    Reopened: +$5,000.00
      Elm: +$12,500.00 (Lost 0% → Qualified 25%)
      Birch: −$7,500.00 (Won 100% → Negotiation 75%)
    Now: $44,000.00
    """)
}
