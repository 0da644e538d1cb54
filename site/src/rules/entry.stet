// Makes sense of amounts and dates as people type them.
import time { Date }
import ./deal { Amount, Dollars }

// An earlier closing date is a slip in typing. A saved deal may still have one.
pub const earliest_date = Date { year: 1900, month: 1, day: 1 }

// Reads an amount such as "12500", "$12,500.50", "45k" or "1.2m".
pub fn read_amount(typed: Str) -> Amount? {
  lowered = typed.trim().lower_ascii()
  text = lowered.strip_prefix("$") else lowered
  if text.strip_suffix("k") is some(thousands) {
    return Amount.of((try read_cents(thousands)) * 1_000)
  }

  if text.strip_suffix("m") is some(millions) {
    // "1,250m" can mean one and a quarter million.
    if millions.has(',') { return none }
    return Amount.of(try Int(try read_cents(millions)).checked_mul(1_000_000))
  }

  read_cents(text)
}

fn read_cents(text: Str) -> Amount? {
  if not has_commas_in_place(text) or has_doubtful_point(text) { return none }
  Amount.of((try Dollars.read(text.replace(",", ""))).units)
}

// A comma may only separate thousands, since "12,50" can mean twelve and a half. So "0,500" has
// none to separate.
fn has_commas_in_place(text: Str) -> Bool {
  (whole, fraction) = text.cut('.')
  if fraction is some(digits) and digits.has(',') { return false }
  (first, some(rest)) = whole.cut(',') else return true
  if text.bytes.first_where(byte => byte.is_digit()) == '0' { return false }
  1 <= first.size <= 3 and rest.split(',').all(group => group.size == 3)
}

// "250.000" can mean a quarter of a million.
fn has_doubtful_point(text: Str) -> Bool {
  (whole, fraction) = text.cut('.')
  whole.size <= 3 and fraction?.size == 3
}
