import test_tabs { css, open_tab }
import ./team { drag_to, lane, open_team }

with test_tabs

test "a first visit shows the sample" { expect lane(open_tab("/"), "lost") == ["Foxglove Pharma"] }

test "a dragged deal is weighted by its new stage, and stays there after a reload" {
  tab = open_team()
  expect tab.texts(css(".lane-total"))
    == ["$2,000.00", "$0.00", "$5,000.01", "$6,000.00", "$3,500.00", "Not counted"]
  drag_to(tab, "Dock", "qualified")
  tab.reload()
  expect lane(tab, "qualified") == ["Dock"] and lane(tab, "lead").is_empty()
  expect tab.texts(css(".lane-total"))[..2] == ["$0.00", "$5,000.00"]
}

test "a deal can be moved by the keys, and Escape puts it back" {
  tab = open_team()
  for last_key in ["escape", "space"] {
    expect lane(tab, "lead") == ["Dock"]
    tab.press_in("Move Dock", "space")
    tab.press("right")
    tab.press(last_key)
  }

  expect lane(tab, "qualified") == ["Dock"]
}

test "a stage's odds can be edited, but only to a percentage" {
  tab = open_team()
  tab.type("Odds for Lead", "15%")
  tab.press("enter")
  for mistake in ["101", "-1", "", "2.5"] {
    tab.type("Odds for Lead", mistake)
    tab.press("enter")
    expect tab.value("Odds for Lead") == "15"
  }

  expect tab.is_visible("Odds are a whole number from 0 to 100.")
  expect tab.texts(css(".stage-lead .lane-total")) == ["$3,000.00"]
}
