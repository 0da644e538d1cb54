import test_tabs { BrowserTab }
import ../views/team { choose_file, edit_deal, open_team }

with test_tabs

type Edit = undo | redo | form | odds | deletion | spreadsheet

fn make_edit(tab: BrowserTab, kind: Edit) {
  match kind {
    :undo => tab.press("ctrl+z")
    :redo => tab.press("ctrl+shift+z")
    :form => edit_deal(tab, "Farm", "Amount in dollars", "1")
    :odds => {
      tab.type("Odds for Lead", "15")
      tab.press("enter")
    }
    :deletion => for control in ["Edit Farm", "Delete"] { tab.click(control) }
    :spreadsheet => {
      tab.click("Your data")
      choose_file(tab, ".csv", "Name,Salesperson,Stage,Amount,Closing date\nA,Bo,Won,1,2027-03-02")
    }
  }
}

test "no kind of edit erases another tab's work that this one hasn't heard of" {
  set_time_limit(120s)
  tab = open_team()
  for amount in ["1k", "2k"] { edit_deal(tab, "Dock", "Amount in dollars", amount) }
  tab.click("Undo")
  saved = tab.stored(:unsent, "pipeline") else panic("the edits were saved")
  tab.store(:unsent, "pipeline", saved.replace("Mill", "Forge"), is_heard: false)
  make_edit(tab, each(Edit.all))
  expect tab.stored(:unsent, "pipeline")?.contains("Forge") == true
}
