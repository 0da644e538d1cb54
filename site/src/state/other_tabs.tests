// No tab erases another's edits.
import test_tabs { open_tab }
import ../rules/examples { five_deals }
import ../testing/every_edit { Edit, make_edit, open_for_any_edit }
import ../testing/readings { lane }
import ../testing/setup { open_board, store_text, stored_json }
import ../testing/steps { edit_deal }

with test_tabs

test "no kind of edit erases another tab's work that this one hasn't heard of" {
  set_time_limit(120s)
  tab = open_for_any_edit()
  saved = stored_json(tab)
  store_text(tab, saved.replace("Acme", "Forge"), is_heard: false)
  make_edit(tab, each(Edit.all))
  expect stored_json(tab).contains("Forge")
}

test "Undo can't erase another tab's work" {
  tab = open_board(five_deals())
  edit_deal(tab, "Dock", "Name", "Pier")
  edit_deal(open_tab("/"), "Acme", "Name", "Forge")
  expect lane(tab, "proposal") == ["Forge"] and tab.is_disabled("Undo")
}

test "undoing an edit that there was no room for doesn't erase another tab's work" {
  tab = open_board(five_deals())
  tab.set_storage_full(true)
  edit_deal(tab, "Dock", "Name", "Pier")
  tab.set_storage_full(false)
  other = open_tab("/")
  edit_deal(other, "Acme", "Name", "Forge")
  tab.click("Undo")
  expect lane(other, "proposal") == ["Forge"]
}
