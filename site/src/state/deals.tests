import test_tabs { BrowserTab, css }
import ../views/team { add_deal, choose_file, edit_deal, lane, open_acme_and_dock, open_team }

with test_tabs

type Edit = undo | redo | form | odds | deletion | spreadsheet

fn make_edit(tab: BrowserTab, kind: Edit) {
  match kind {
    :undo => tab.press("ctrl+z")
    :redo => tab.press("ctrl+shift+z")
    :form => edit_deal(tab, "Farm", "Amount in dollars", "1")
    :odds => {
      tab.type("Odds for Lead", "15")
      tab.press("enter")
    }
    :deletion => for control in ["Edit Farm", "Delete"] { tab.click(control) }
    :spreadsheet => {
      tab.click("Your data")
      choose_file(tab, ".csv", "Name,Salesperson,Stage,Amount,Closing date\nA,Bo,Won,1,2027-03-02")
    }
  }
}

test "no kind of edit erases another tab's work that this one hasn't heard of" {
  set_time_limit(120s)
  tab = open_team()
  for amount in ["1k", "2k"] { edit_deal(tab, "Dock", "Amount in dollars", amount) }
  tab.click("Undo")
  saved = tab.stored(:unsent, "pipeline") else panic("the edits were saved")
  tab.store(:unsent, "pipeline", saved.replace("Mill", "Forge"), is_heard: false)
  make_edit(tab, each(Edit.all))
  expect tab.stored(:unsent, "pipeline")?.contains("Forge") == true
}

const warning = "Your saved deals couldn't be read."

test "an edit doesn't hide that the saved deals are unreadable" {
  tab = open_acme_and_dock()
  tab.store(:unsent, "pipeline", "damaged")
  tab.reload()
  make_edit(tab, :odds)
  tab.reload()
  expect tab.has_text(css("main .alert"), warning) and tab.value("Odds for Lead") == "10"
  tab.click("Download the unreadable text")
  expect tab.downloads()[0].text() == "damaged"

  for control in ["Your data", "Empty the board", "Erase everything"] { tab.click(control) }
  expect not tab.has_text(css("main"), warning)
  add_deal(tab, "Forge", "1k", "Bo")
  expect lane(tab, "lead") == ["Forge"]
}
