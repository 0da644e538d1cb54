test "a spare name is nobody's who's listed" {
  listed: List<Text> = ["Bo", "Bo (2)", "Abe (2)"]
  naming = Naming {}.with_rename("Bo", "Abe", listed)
  expect (listed + ["Abe"]).map(name => Naming {}.carry(name, naming))
    == ["Abe", "Bo (2)", "Abe (2)", "Abe (3)"]
  expect naming.carry("Bo", Naming {}) == "Bo (3)"
}
