test "names are in one order, whatever their capitals, accents or first order" {
  ordered: List<Text> = ["Bo", "bo", "de Vries", "Élise", "Rep 2", "Rep 10", "Zoe"]
  expect in_order(each(ordered, ordered.reversed())) == ordered
}

test "a name is refused if it's blank or another's, and new capitals are fine" {
  listed: List<Text> = ["Ana", "Bo", "Cy", "cy"]
  expect refusal("Ana", "", listed) == Refusal.blank
  expect refusal("Ana", "bO", listed) == Refusal.taken("Bo")
  expect refusal("cy", "CY", listed) == Refusal.taken("Cy")
  expect refusal("cy", "cy", listed) is none
  expect refusal("Ana", each("Ana", "ANA", "Di"), listed) is none
}

test "a spare name is nobody's who's listed" {
  listed: List<Text> = ["Bo", "Bo (2)", "Abe (2)"]
  naming = Naming {}.with_rename("Bo", "Abe", listed)
  expect (listed + ["Abe"]).map(name => Naming {}.carry(name, naming))
    == ["Abe", "Bo (2)", "Abe (2)", "Abe (3)"]
  expect naming.carry("Bo", Naming {}) == "Bo (3)"
}
