import test_tabs { css, open_tab }
import ../rules/examples { a_deal, five_deals, five_deals_and_quotas, pipeline_of }
import ../testing/readings { board_forecast, lane, on_offer }
import ../testing/setup { open_board, open_reviewed, store_board, use_chromium }
import ../testing/steps { edit_deal, enter_odds, rename }

with test_tabs

test "a deletion and a change of odds can be undone and redone" {
  tab = open_board(five_deals())
  tab.type("Odds for Lead", "15")
  tab.click("Edit Dock")
  tab.click("Delete")
  tab.press("ctrl+z")
  expect lane(tab, "lead") == ["Dock"] and tab.value("Odds for Lead") == "15"
  tab.click("Undo")
  expect tab.value("Odds for Lead") == "10" and tab.is_disabled("Undo")
  tab.click("Redo")
  tab.press("ctrl+shift+z")
  expect lane(tab, "lead").is_empty() and tab.is_disabled("Redo")
}

test "saving a deal unchanged leaves nothing to undo" {
  tab = open_board(five_deals())
  edit_deal(tab, "Dock", "Name", "Dock")
  expect tab.is_disabled("Undo")
}

test "the keys undo odds that have just been entered, and only the typing of those that haven't" {
  set_time_limit(120s)
  tab = open_reviewed(five_deals_and_quotas())
  use_chromium(tab)  // It has its own Undo.
  tab.click("Forecast")
  rename(tab, "Bo", "Abe")
  tab.click("Board")
  enter_odds(tab, "Proposal", "60")
  tab.press("ctrl+z")
  expect tab.value("Odds for Proposal") == "50" and board_forecast(tab) == "$71,000.00"
  expect on_offer(tab) == ["Abe", "Ana"]
  tab.press("ctrl+shift+z")
  expect tab.value("Odds for Proposal") == "60" and board_forecast(tab) == "$79,000.00"

  tab.click("Changes")
  expect tab.texts(css(".wide tbody tr"))
    == ["Acme Ana Odds changed Proposal 50% → Proposal 60% +$8,000.00"]
  expect tab.texts(css(".against-quota tbody tr"))
    == ["Ana +$8,000.00 $100,000 (unchanged) +$8,000.00"]

  tab.click("Board")
  tab.type("Odds for Proposal", "70")
  tab.press("ctrl+z")
  expect tab.value("Odds for Proposal") == "60" and board_forecast(tab) == "$79,000.00"
}

test "the browser's Undo in another field doesn't bring back the old odds" {
  tab = open_reviewed(five_deals_and_quotas())
  use_chromium(tab)
  enter_odds(tab, "Proposal", "60")
  tab.press_in("Find a deal", "ctrl+z")
  expect tab.value("Odds for Proposal") == "60" and board_forecast(tab) == "$79,000.00"
}

type Keystroke = digits | mistake | enter | leave | undo | redo
type Keystrokes = List<Keystroke> where it.size <= 12

// The board has one lead of $100, so its forecast in dollars is the odds that are in force.
test "whatever keys are pressed, the field has what's being typed or else the odds in force" (
  keys: Keystrokes,
) {
  set_time_limit(120s)
  field = "Odds for Lead"
  tab = open_tab("/")
  store_board(tab, pipeline_of([a_deal("Mill", :lead, 100_00)]))
  var entered: List<Int> = [10], current = 0, typed: Int? = none, is_taken_back = false
  for at, key in keys {
    match key {
      :digits | :mistake => {
        number = if key == :digits { 20 + at } else { 101 }
        tab.type(field, "{number}")
        typed = number
        is_taken_back = false
      }
      :enter | :leave => {
        if key == :enter { tab.press_in(field, "enter") } else { tab.focus("Add deal") }
        if typed is some(number) and number <= 100 and not is_taken_back {
          current += 1
          entered = entered[..current] + [number]
        }

        typed = none
      }
      :undo => {
        tab.press_in(field, "ctrl+z")
        if typed is none { current = max(current - 1, 0) } else { is_taken_back = true }
      }
      :redo => {
        tab.press_in(field, "ctrl+shift+z")
        if typed is none {
          current = min(current + 1, entered.size - 1)
        } else {
          is_taken_back = false
        }
      }
    }

    shown = if typed is some(number) and not is_taken_back { number } else { entered[current] }
    expect board_forecast(tab) == "${entered[current]}.00" and tab.value(field) == "{shown}"
  }
}

test "Undo covers the last 100 edits" {
  set_time_limit(120s)
  tab = open_reviewed(five_deals_and_quotas())
  for odds in 0..=100 { enter_odds(tab, "Lead", "{odds}") }
  expect board_forecast(tab) == "$80,000.00"
  for _ in 0..100 { tab.click("Undo") }
  expect tab.value("Odds for Lead") == "0" and board_forecast(tab) == "$70,000.00"
  expect tab.is_disabled("Undo")
}
