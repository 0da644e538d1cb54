import test_tabs { css, open_tab }
import ../rules/examples { a_deal, edge_deals, five_deals_and_quotas, pipeline_of }
import ../testing/readings { board_forecast, on_offer }
import ../testing/setup { open_board, open_reviewed, store_board, use_chromium }
import ../testing/steps { enter_odds, rename }

with test_tabs

test "a stage's odds can be edited, but only to a percentage" {
  tab = open_board(edge_deals())
  tab.type("Odds for Lead", "15%")
  tab.press("enter")
  for mistake in ["101", "-1", "", "2.5"] {
    tab.type("Odds for Lead", mistake)
    tab.press("enter")
    expect tab.value("Odds for Lead") == "15"
  }

  expect tab.is_visible("Odds are a whole number from 0 to 100.")
  expect tab.texts(css(".stage-lead .lane-total")) == ["$3,000.00"]
}

test "the keys undo odds that have just been entered, and only the typing of those that haven't" {
  set_time_limit(120s)
  tab = open_reviewed(five_deals_and_quotas())
  use_chromium(tab)  // It has its own Undo.
  tab.click("Forecast")
  rename(tab, "Bo", "Abe")
  tab.click("Board")
  enter_odds(tab, "Proposal", "60")
  tab.press("ctrl+z")
  expect tab.value("Odds for Proposal") == "50" and board_forecast(tab) == "$71,000.00"
  expect on_offer(tab) == ["Abe", "Ana"]
  tab.press("ctrl+shift+z")
  expect tab.value("Odds for Proposal") == "60" and board_forecast(tab) == "$79,000.00"

  tab.click("Changes")
  expect tab.texts(css(".wide tbody tr"))
    == ["Acme Ana Odds changed Proposal 50% → Proposal 60% +$8,000.00"]
  expect tab.texts(css(".against-quota tbody tr"))
    == ["Ana +$8,000.00 $100,000 (unchanged) +$8,000.00"]

  tab.click("Board")
  tab.type("Odds for Proposal", "70")
  tab.press("ctrl+z")
  expect tab.value("Odds for Proposal") == "60" and board_forecast(tab) == "$79,000.00"
}

test "the browser's Undo in another field doesn't bring back the old odds" {
  tab = open_reviewed(five_deals_and_quotas())
  use_chromium(tab)
  enter_odds(tab, "Proposal", "60")
  tab.press_in("Find a deal", "ctrl+z")
  expect tab.value("Odds for Proposal") == "60" and board_forecast(tab) == "$79,000.00"
}

type Keystroke = digits | mistake | enter | leave | undo | redo
type Keystrokes = List<Keystroke> where it.size <= 12

// The board has one lead of $100, so its forecast in dollars is the odds that are in force.
test "whatever keys are pressed, the field has what's being typed or else the odds in force" (
  keys: Keystrokes,
) {
  set_time_limit(120s)
  field = "Odds for Lead"
  tab = open_tab("/")
  store_board(tab, pipeline_of([a_deal("Mill", :lead, 100_00)]))
  var entered: List<Int> = [10], current = 0, typed: Int? = none, is_taken_back = false
  for at, key in keys {
    match key {
      :digits | :mistake => {
        number = if key == :digits { 20 + at } else { 101 }
        tab.type(field, "{number}")
        typed = number
        is_taken_back = false
      }
      :enter | :leave => {
        if key == :enter { tab.press_in(field, "enter") } else { tab.focus("Add deal") }
        if typed is some(number) and number <= 100 and not is_taken_back {
          current += 1
          entered = entered[..current] + [number]
        }

        typed = none
      }
      :undo => {
        tab.press_in(field, "ctrl+z")
        if typed is none { current = max(current - 1, 0) } else { is_taken_back = true }
      }
      :redo => {
        tab.press_in(field, "ctrl+shift+z")
        if typed is none {
          current = min(current + 1, entered.size - 1)
        } else {
          is_taken_back = false
        }
      }
    }

    shown = if typed is some(number) and not is_taken_back { number } else { entered[current] }
    expect board_forecast(tab) == "${entered[current]}.00" and tab.value(field) == "{shown}"
  }
}

test "the four fields are one small size, and clear of their columns' counts" {
  set_time_limit(120s)
  tab = open_tab("/")
  for width in [390, 1024, 1360] {
    tab.resize(width, 800)
    for stage in Stage.all.filter(stage => stage.is_open()) {
      field = tab.bounding_box("Odds for {stage.label}")
      count = tab.bounding_box(css(".stage-{stage.name} .count"))
      expect (field.width.round(), field.height.round()) == (37.0, 26.0)
      expect field.x > count.x + count.width
    }
  }
}
