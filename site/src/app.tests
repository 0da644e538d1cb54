import test_tabs { css, open_blank_tab, open_tab, role }
import ./testing/readings { board_forecast }
import ./testing/steps { drag_to, edit_deal, review, save_snapshot }

with test_tabs

test "README.md's example runs as shown" {
  set_time_limit(120s)
  tab = open_tab("/")
  for control in ["Start with my own deals", "Erase everything"] { tab.click(control) }
  for (name, amount, date, owner, stage) in [
    ("Acme", "80,000", "2027-03-15", "Ana", "Proposal"),
    ("Dock", "10,000", "2027-03-20", "Bo", "Lead"),
    ("Fir", "20,000", "2027-03-25", "Bo", "Negotiation"),
  ] {
    tab.click("Add deal")
    tab.type("Name", name)
    tab.type("Amount in dollars", amount)
    tab.type("Closing date", date)
    tab.type("Salesperson", owner)
    tab.type("Stage", stage)
    tab.click("Save")
  }

  tab.type("Quarter", "Q1 2027")
  expect board_forecast(tab) == "$56,000.00"
  save_snapshot(tab)
  drag_to(tab, "Acme", "won")
  edit_deal(tab, "Dock", "Amount in dollars", "30k")
  edit_deal(tab, "Fir", "Closing date", "2027-04-05")
  for control in ["Changes", "Copy as text"] { tab.click(control) }
  expect tab.copied() == """
    The Q1 2027 forecast rose by $27,000.00 to $83,000.00.

    Mar 1: $56,000.00
    Resized: +$2,000.00
      Dock: +$2,000.00 ($10,000 → $30,000, at 10%)
    Postponed: −$15,000.00
      Fir: −$15,000.00 (Mar 25 → Apr 5, into Q2 2027)
    Won: +$40,000.00
      Acme: +$40,000.00 (Proposal 50% → Won 100%)
    Now: $83,000.00
    """
}

test "the sample is only erased after a yes, and then doesn't come back" {
  tab = open_tab("/")
  review(tab)
  tab.reload()
  tab.click("Start with my own deals")
  expect tab.is_visible("This erases 18 deals, 4 quotas and 7 snapshots, and can't be undone.")
  tab.click("Cancel")
  tab.type("Quarter", "All quarters")
  expect tab.count(css(".deal")) == 18
  tab.click("Start with my own deals")
  tab.click("Erase everything")
  tab.reload()
  expect tab.count(css(".deal")) == 0 and not tab.is_visible("Start with my own deals")
}

test "every screen fits a phone and a tablet" {
  set_time_limit(120s)
  tab = open_blank_tab()
  tab.add_touch_screen()
  tab.resize(each(360, 820, 1024), 780)
  tab.visit("/")
  expect not tab.overflows_horizontally(css(".stats > div"))
  for name in ["Board", "Forecast", "Quotas", "Changes", "Reviews"] {
    tab.click(role(:link, name))
    expect not tab.overflows_horizontally(css("html"))

    // A chart that's too wide would start out scrolled away from this quarter, and from its quota.
    if name == "Forecast" { expect tab.bounding_box(css(".mark")).x > 0.0 }
  }
}

// A card's tooltip only names its salesperson, which the keys find by opening the deal.
test "the keys can reach every other tooltip, on every screen" {
  tab = open_tab("/?screen={each(screen.Screen.all).name}")
  expect tab.count(css("[data-tip]")) > 0
  expect tab.count(css("[data-tip]:not(button, label, [tabindex='0'], .deal .details *)")) == 0
}

test "random use doesn't break the page" {
  set_time_limit(120s)
  open_tab(each("/", "/?screen=quotas", "/?screen=changes")).run_random_steps(60)
}
