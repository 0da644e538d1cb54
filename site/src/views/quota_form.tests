import test_tabs { css, open_tab }
import ../rules/examples { five_deals_and_quotas, q1, with_quotas }
import ../testing/readings { rows }
import ../testing/setup { open_board, store_board, stored_json }
import ../testing/steps { add_deal, add_quota, edit_quota, import_rows }

with test_tabs

test "a quota is changed, and blank clears it but $0 doesn't" {
  tab = open_board(five_deals_and_quotas(), screen: "Quotas")
  for (typed, row) in [
    ("70k", "Ana $70,000.00 $30,000.00 42% $70,000.00 On quota 2.0×"),
    ("30000.01", "Ana $30,000.01 $30,000.00 99% $70,000.00 $39,999.99 over 8000000.0×"),
    ("30k", "Ana $30,000.00 $30,000.00 100% $70,000.00 $40,000.00 over Made"),
    ("0", "Ana $0.00 $30,000.00 $70,000.00 $70,000.00 over Made"),
    (" ", "Ana No quota $30,000.00 $70,000.00"),
  ] {
    edit_quota(tab, "Ana", typed)
    expect rows(tab)[0] == row and tab.is_visible("Bo is short.")
  }

  tab.reload()
  expect rows(tab)[2] == "Whole team $20,000.00 $30,000.00 150% $71,000.00 $51,000.00 over Made"
}

test "a bad amount or a missing name is refused with a reason, and changes nothing" {
  tab = open_board(five_deals_and_quotas(), screen: "Quotas")
  saved = stored_json(tab)
  for typed in ["-5", "12,50"] {
    edit_quota(tab, "Ana", typed)
    expect tab.is_visible("Write the amount as 12500, 12,500.50 or 12.5k.")
    tab.click("Cancel")
  }

  add_quota(tab, " ", "5k")
  expect tab.is_visible("Say whose quota it is.")
  expect stored_json(tab) == saved
}

test "a new hire has a quota before any deal, and keeps its spelling through an import" {
  tab = open_board(five_deals_and_quotas(), screen: "Quotas")
  add_quota(tab, "Cy", "15k")
  without_deals = "Cy $15,000.00 $0.00 0% $0.00 $15,000.00 short 0.0×"
  expect rows(tab)[2..]
    == [without_deals, "Whole team $135,000.00 $30,000.00 22% $71,000.00 $64,000.00 short 0.8×"]

  import_rows(tab, "Gum,cy,Qualified,8000,2027-03-25")
  expect rows(tab).size == 4
  expect rows(tab)[2] == "Cy $15,000.00 $0.00 0% $2,000.00 $13,000.00 short 0.5×"
  for control in ["Board", "Edit Gum", "Delete", "Quotas"] { tab.click(control) }
  expect rows(tab)[2] == without_deals
}

test "a new hire is offered in the deal's form, and either form keeps the first spelling" {
  tab = open_board(five_deals_and_quotas(), screen: "Quotas")
  add_quota(tab, " Cy ", "15k")
  add_quota(tab, "BO", "1k")
  for control in ["Board", "Add deal"] { tab.click(control) }
  tab.type("Salesperson", "c")
  expect tab.texts(css("dialog [role=option]")) == ["Cy"]
  tab.click("Cancel")
  add_deal(tab, "Gum", "10k", "CY")
  tab.click("Quotas")
  expect rows(tab)[1..3] == [
    "Bo $1,000.00 $0.00 0% $1,000.00 On quota 10.0×",
    "Cy $15,000.00 $0.00 0% $1,000.00 $14,000.00 short 0.6×",
  ]
}

test "a row's quota is its own, even if a backup brought two spellings of the name" {
  tab = open_board(with_quotas(five_deals_and_quotas(), q1, [("bo", 1)]), screen: "Quotas")
  edit_quota(tab, "bo", "")
  expect rows(tab).size == 3 and rows(tab)[1].starts_with("Bo $20,000.00")
}

test "two tabs keep each other's quotas, and a form that wasn't edited changes nothing" {
  tab = open_board(five_deals_and_quotas(), screen: "Quotas")
  other = open_tab("/?screen=quotas")
  tab.click("Edit Ana's quota")
  edit_quota(other, "Ana", "1k")
  tab.click("Save")
  tab.click("Edit Bo's quota")
  add_quota(other, "Cy", "3k")
  tab.type("Amount in dollars", "2k")
  tab.click("Save")
  for shown in [tab, other] {
    expect shown.texts(css("tbody button.link")) == ["$1,000.00", "$2,000.00", "$3,000.00"]
  }

  expect other.is_disabled("Undo")
}

test "a name keeps the spelling that another tab gave it, even if this one hasn't heard" {
  tab = open_board(five_deals_and_quotas(), screen: "Quotas")
  with_cy = with_quotas(five_deals_and_quotas(), q1, [("Cy", 1)])
  store_board(tab, with_cy, is_heard: false)
  add_quota(tab, "cy", "2k")
  expect rows(tab).size == 4 and rows(tab)[2].starts_with("Cy $2,000.00")
}
