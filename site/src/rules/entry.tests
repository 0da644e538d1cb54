test "an amount is read in its usual spellings" {
  expect read_amount(each("12500", " $12,500 ", "12,500.00", "12.5k", "12.5K")) == 12_500_00
  expect read_amount("1.2m") == 1_200_000_00
  expect read_amount("0.07") == 7 and read_amount("0") == 0
  expect read_amount("999,999,999,999.99") == 999_999_999_999_99
}

test "an amount that's unclear or out of range is refused" {
  for typed in [
    "", "k", "-5", "12,50", "1.000,50", "1.2,5", ",500", "1.005", "1000000m", "999999999999m",
    "ten",
  ] {
    expect read_amount(typed) is none
  }
}

test "a point that may separate thousands isn't taken for a decimal point" {
  expect read_amount("250.000") is none
  expect read_amount(each("12500.000", "12500.0000")) == 12_500_00
}

test "a comma is refused in millions, or after a leading zero" {
  expect read_amount(each("0,750m", "1,250m", "1,250.5M", "$0,500", "+0,500", "01,250k")) is none
  expect read_amount("0.75m") == 750_000_00 and read_amount("1,250") == 1_250_00
  expect read_amount("1,250k") == 1_250_000_00 and read_amount("10,000") == 10_000_00
}

type ZeroCount = Int where 0 <= it <= 8

test "an amount in any country's style is read as itself, or else refused" (
  digits: u16,
  zeros: ZeroCount,
) {
  cents = Int(digits) * 10.pow(zeros)
  for (separator, point) in [(",", "."), ("", "."), (".", ","), ("", ","), (" ", ","), ("'", ".")] {
    fraction = if cents % 100 == 0 { "" } else { "{point}{(cents % 100).zero_pad(2)}" }
    typed = (cents / 100).with_commas().replace(",", separator) + fraction
    is_american = point == "." and separator != "'"
    expect read_amount(typed) == cents or (read_amount(typed) is none and not is_american)
  }
}

type Whole = Int where 0 <= it <= 1_500
type Thousandths = Int where 0 <= it <= 999

// "1,250" and "1,250k" can't be told from an American's thousands, and are read as those.
test "an amount with a decimal comma is read as itself, or else refused" (
  whole: Whole,
  fraction: Thousandths,
) {
  for (unit, dollars) in [("", 1), ("k", 1_000), ("m", 1_000_000), ("M", 1_000_000)] {
    for places in 1..=3 {
      digits = fraction.zero_pad(3)[..places]
      if places == 3 and 1 <= whole <= 999 and dollars < 1_000_000 { continue }
      thousandths = whole * 1_000 + fraction - fraction % 10.pow(3 - places)
      for sign in ["", "$", " $", "+"] {
        mills = read_amount("{sign}{whole},{digits}{unit}").map(cents => Int(cents) * 10)
        expect mills is none or mills == thousandths * dollars
      }

      if places < 3 {
        expect read_amount("{whole}.{digits}{unit}") == thousandths * dollars / 10
      }
    }
  }
}

test "no text makes the reader panic" (typed: Text) { _ = read_amount(typed) }
