import test_tabs { open_tab }
import ./team { edit_deal, lane, open_team }

with test_tabs

test "a deletion and a change of odds can be undone and redone" {
  tab = open_team()
  tab.type("Odds for Lead", "15")
  tab.click("Edit Dock")
  tab.click("Delete")
  tab.press("ctrl+z")
  expect lane(tab, "lead") == ["Dock"] and tab.value("Odds for Lead") == "15"
  tab.click("Undo")
  expect tab.value("Odds for Lead") == "10" and tab.is_disabled("Undo")
  tab.click("Redo")
  tab.press("ctrl+shift+z")
  expect lane(tab, "lead").is_empty() and tab.is_disabled("Redo")
}

test "saving a deal unchanged leaves nothing to undo" {
  tab = open_team()
  edit_deal(tab, "Dock", "Name", "Dock")
  expect tab.is_disabled("Undo")
}

test "Undo can't erase another tab's work" {
  tab = open_team()
  edit_deal(tab, "Dock", "Name", "Pier")
  edit_deal(open_tab("/"), "Mill", "Name", "Forge")
  expect lane(tab, "proposal") == ["Forge"] and tab.is_disabled("Undo")
}

test "undoing an edit that there was no room for doesn't erase another tab's work" {
  tab = open_team()
  tab.set_storage_full(true)
  edit_deal(tab, "Dock", "Name", "Pier")
  tab.set_storage_full(false)
  other = open_tab("/")
  edit_deal(other, "Mill", "Name", "Forge")
  tab.click("Undo")
  expect lane(other, "proposal") == ["Forge"]
}
