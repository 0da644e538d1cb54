import ./examples { a_deal }

// The first two were saved apart.
fn board() -> List<Deal> {
  ["Gum Ltd", "Gum\u{a0}Ltd", "Mill"].map(name => a_deal(name, :lead, 1))
}

fn called(at: Size, name: Str) -> Deal { Deal { ..board()[at], name } }

test "new spaces edit a name in a field, and not in a sheet" {
  saved = "Gum\u{a0}Ltd"
  expect from_field(saved, saved) == saved and from_field("{saved} ", saved) == "Gum Ltd"
  expect kept_by_cell(each("Gum\u{a0}Ltd", "Gum  Ltd"), saved) == saved
  expect kept_by_cell("GUM LTD", saved) is none and kept_by_cell(saved, none) is none
}

test "names that were saved apart only clash once they're edited" {
  expect find_clash(board(), board()) is none
  expect find_clash([called(2, "Mill"), called(1, "GUM LTD")], board()) == 1
  expect find_clash([a_deal("gum ltd", :won, 1)], board()) == 0
}

test "a deal can respell its own name, and one that takes that name is blamed" {
  expect find_clash([called(2, "MILL")], board()) is none
  expect find_clash([called(0, "mill"), called(2, "MILL")], board()) == 0
}
