// Makes sense of amounts, names and dates as people type them.
import time { Date }
import unicode
import ./deal { Amount, Dollars }

// An earlier closing date is a slip in typing. A saved deal may still have one.
pub const earliest_date = Date { year: 1900, month: 1, day: 1 }

// Reads an amount such as "12500", "$12,500.50", "45k" or "1.2m".
pub fn read_amount(typed: Str) -> Amount? {
  lowered = typed.trim().lower_ascii()
  text = lowered.strip_prefix("$") else lowered
  if text.strip_suffix("k") is some(thousands) {
    return Amount.of((try read_cents(thousands)) * 1_000)
  }

  if text.strip_suffix("m") is some(millions) {
    return Amount.of(try Int(try read_cents(millions)).checked_mul(1_000_000))
  }

  read_cents(text)
}

fn read_cents(text: Str) -> Amount? {
  if not has_commas_in_place(text) or has_doubtful_point(text) { return none }
  Amount.of((try Dollars.read(text.replace(",", ""))).units)
}

// A comma may only separate thousands, since "12,50" can mean twelve and a half.
fn has_commas_in_place(text: Str) -> Bool {
  (whole, fraction) = text.cut('.')
  if fraction is some(digits) and digits.has(',') { return false }
  (first, some(rest)) = whole.cut(',') else return true
  1 <= first.size <= 3 and rest.split(',').all(group => group.size == 3)
}

// "250.000" can mean a quarter of a million.
fn has_doubtful_point(text: Str) -> Bool {
  (whole, fraction) = text.cut('.')
  whole.size <= 3 and fraction?.size == 3
}

pub fn tidy(name: Str) -> Text { unicode.trim(name).words().list().join(" ") }

pub fn name_key(name: Str) -> Text { unicode.name_key(tidy(name)) }

pub fn is_same_name(a: Str, b: Str) -> Bool { name_key(a) == name_key(b) }

// Gives a name the spelling that it already has, so that "ana" doesn't become a second salesperson.
// Older data can have one name in two spellings, so an exact match comes first.
pub fn spelled_as_known(typed: Str, known: [Text]) -> Text {
  if known.has(typed) { return typed }
  tidied = tidy(typed)
  if known.has(tidied) { return tidied }
  known.first_where(name => is_same_name(name, typed)) else tidied
}
