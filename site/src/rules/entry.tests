test "an amount is read in its usual spellings" {
  expect read_amount(each("12500", " $12,500 ", "12,500.00", "12.5k", "12.5K")) == 12_500_00
  expect read_amount("1.2m") == 1_200_000_00
  expect read_amount("0.07") == 7 and read_amount("0") == 0
  expect read_amount("999,999,999,999.99") == 999_999_999_999_99
}

test "an amount that's unclear or out of range is refused" {
  for typed in [
    "", "k", "-5", "12,50", "1.000,50", "1.2,5", ",500", "1.005", "1000000m", "999999999999m",
    "ten",
  ] {
    expect read_amount(typed) is none
  }
}

test "a point that may separate thousands isn't taken for a decimal point" {
  expect read_amount("250.000") is none
}

test "no text makes the reader panic" (typed: Text) { _ = read_amount(typed) }

test "a known name keeps its spelling" {
  expect spelled_as_known(" ÉLISE  roy ", ["Bo", "Élise Roy"]) == "Élise Roy"
  expect spelled_as_known(" Cy ", ["Bo"]) == "Cy"
}
