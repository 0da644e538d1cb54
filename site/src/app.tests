import test_tabs { css, open_blank_tab, open_tab, role }
import ./testing/steps { review }

with test_tabs

test "the sample is only erased after a yes, and then doesn't come back" {
  tab = open_tab("/")
  review(tab)
  tab.reload()
  tab.click("Start with my own deals")
  expect tab.is_visible("This erases 18 deals, 4 quotas and 7 snapshots, and can't be undone.")
  tab.click("Cancel")
  tab.type("Quarter", "All quarters")
  expect tab.count(css(".deal")) == 18
  tab.click("Start with my own deals")
  tab.click("Erase everything")
  tab.reload()
  expect tab.count(css(".deal")) == 0 and not tab.is_visible("Start with my own deals")
}

test "every screen fits a phone and a tablet" {
  set_time_limit(120s)
  tab = open_blank_tab()
  tab.add_touch_screen()
  tab.resize(each(360, 820, 1024), 780)
  tab.visit("/")
  expect not tab.overflows_horizontally(css(".stats > div"))
  for name in ["Board", "Forecast", "Quotas", "Changes", "Reviews"] {
    tab.click(role(:link, name))
    expect not tab.overflows_horizontally(css("html"))

    // A chart that's too wide would start out scrolled away from this quarter, and from its quota.
    if name == "Forecast" { expect tab.bounding_box(css(".mark")).x > 0.0 }
  }
}

// A card's tooltip only names its salesperson, which the keys find by opening the deal.
test "the keys can reach every other tooltip, on every screen" {
  tab = open_tab("/?screen={each(screen.Screen.all).name}")
  expect tab.count(css("[data-tip]")) > 0
  expect tab.count(css("[data-tip]:not(button, label, [tabindex='0'], .deal .details *)")) == 0
}

test "random use doesn't break the page" {
  set_time_limit(120s)
  open_tab(each("/", "/?screen=quotas", "/?screen=changes")).run_random_steps(60)
}
