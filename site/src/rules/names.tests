test "a known name keeps its spelling" {
  expect spelled_as_known(" ÉLISE  roy ", ["Bo", "Élise Roy"]) == "Élise Roy"
  expect spelled_as_known(" Cy ", ["Bo"]) == "Cy"
  expect ["Cy", " cy ", "CY"].map(typed => spelled_as_known(typed, ["Cy", "cy"]))
    == ["Cy", "cy", "Cy"]
}

test "every space is an ordinary one, no invisible character counts, and nor do any capitals" {
  set_time_limit(120s)
  for code in 0..=0x10ffff {
    char = Char.of(code) else continue
    if char.is_space() {
      expect tidy("{char}Bo{char}{char}Lee{char}") == "Bo Lee" and is_blank("{char}")
    } else if unicode.is_default_ignorable(char) or unicode.category(char) == :control {
      expect is_same_name("{char} B{char}o {char} Lee{char}", "Bo Lee")
      expect tidy("{char} {char}") == "" and is_blank("{char} {char}")
    } else if unicode.is_lower(char) or unicode.is_upper(char) {
      expect is_same_name("{char}", unicode.upper("{char}"))
      expect is_same_name("{char}", unicode.lower("{char}"))
    }
  }
}

test "a blank name is nobody's, even if someone was saved with nothing visible" {
  expect spelled_as_known(each("", " ", "\u{200b}"), ["\u{200b}"]) == ""
}

test "a name keeps the invisible characters within its words" {
  expect tidy("\u{feff}می\u{200c}نا \u{200b} Lee") == "می\u{200c}نا Lee"
}

test "capitals don't lead from one of two people who were saved apart to the other" {
  known: List<Text> = ["O'Neil", "O’Neil"]
  expect known.map(name => spelled_as_known(name.upper_ascii(), known)) == known
}

test "a name is refused if it's blank or another's, and new capitals are fine" {
  listed: List<Text> = ["Ana", "Bo", "Cy", "cy"]
  expect refusal("Ana", "", listed) == Refusal.blank
  expect refusal("Ana", "bO", listed) == Refusal.taken("Bo")
  expect refusal("cy", "CY", listed) == Refusal.taken("Cy")
  expect refusal("cy", "cy", listed) is none
  expect refusal("Ana", each("Ana", "ANA", "Di"), listed) is none
}

test "names are in one order, whatever their capitals, accents or first order" {
  ordered: List<Text> = ["Bo", "bo", "de Vries", "Élise", "Rep 2", "Rep 10", "Zoe"]
  expect in_order(each(ordered, ordered.reversed())) == ordered
}
