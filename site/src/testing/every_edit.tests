// One edit of each kind, for a rule that has to hold for them all.
import test_tabs { BrowserTab }
import ../rules/examples { five_deals }
import ./setup { open_board }
import ./steps { add_deal, add_quota, edit_deal, enter_odds, import_rows, rename }

pub type Edit = undo | redo | form | addition | move | odds | deletion | spreadsheet | quota | name

// The board has the five deals, with an edit to undo and another to redo.
pub fn open_for_any_edit() -> BrowserTab {
  tab = open_board(five_deals())
  for amount in ["1k", "2k"] { edit_deal(tab, "Dock", "Amount in dollars", amount) }
  tab.click("Undo")
  tab
}

pub fn make_edit(tab: BrowserTab, kind: Edit) {
  match kind {
    :undo => tab.press("ctrl+z")
    :redo => tab.press("ctrl+shift+z")
    :form => edit_deal(tab, "Birch", "Amount in dollars", "1")
    :addition => add_deal(tab, "Pier", "1k", "Bo")
    :move => {
      tab.press_in("Move Dock", "space")
      for key in ["right", "space"] { tab.press(key) }
    }
    :odds => enter_odds(tab, "Lead", "15")
    :deletion => for control in ["Edit Birch", "Delete"] { tab.click(control) }
    :spreadsheet => import_rows(tab, "A,Bo,Won,1,2027-03-02")
    :quota => {
      tab.click("Quotas")
      add_quota(tab, "Bo", "1k")
    }
    :name => {
      tab.click("Forecast")
      rename(tab, "Bo", "Abe")
    }
  }
}
