import test_tabs { css }
import ../rules/examples { edge_deals, five_deals_and_quotas }
import ../testing/setup { open_board, open_reviewed }
import ../testing/steps { import_rows }

with test_tabs

test "a deal is found whichever quarter it's in" {
  tab = open_board(edge_deals())
  tab.type("Find a deal", "qua")
  tab.press("enter")
  expect tab.value("Name") == "Quay"
}

test "the search ignores accents, lists the first 12 matches, and says when there are none" {
  tab = open_reviewed(five_deals_and_quotas())
  names = List.filled_by(13, at => "Café {at + 1}")
  import_rows(tab, names.map(name => "{name},Bo,Lead,1,2027-03-25").join("\n"))
  expect tab.is_visible("Added 13 deals and updated 0.")
  tab.type("Find a deal", "cafe")
  expect tab.texts(css("[role=option]")) == names[..12].map(name => "{name} Q1 2027")
  tab.type("Find a deal", "zzz")
  expect tab.is_visible("No deal has that name.")
}
