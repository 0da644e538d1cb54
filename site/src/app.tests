import test_tabs { css, open_tab }
import ./views/team { review }

with test_tabs

test "the sample is only erased after a yes, and then doesn't come back" {
  tab = open_tab("/")
  review(tab)
  tab.reload()
  tab.click("Start with my own deals")
  expect tab.is_visible("This erases 18 deals and 7 snapshots, and can't be undone.")
  tab.click("Cancel")
  tab.type("Quarter", "All quarters")
  expect tab.count(css(".deal")) == 18
  tab.click("Start with my own deals")
  tab.click("Erase everything")
  tab.reload()
  expect tab.count(css(".deal")) == 0 and not tab.is_visible("Start with my own deals")
}
