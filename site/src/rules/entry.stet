// Makes sense of amounts, names and dates as people type them.
import text_search
import time { Date }
import unicode
import ./deal { Amount, Dollars }

// An earlier closing date is a slip in typing. A saved deal may still have one.
pub const earliest_date = Date { year: 1900, month: 1, day: 1 }

// Unicode counts this as a symbol, but it shows as a space.
const braille_blank: Char = '\u{2800}'
const dot_above: Char = '\u{307}'

// Reads an amount such as "12500", "$12,500.50", "45k" or "1.2m".
pub fn read_amount(typed: Str) -> Amount? {
  lowered = typed.trim().lower_ascii()
  text = lowered.strip_prefix("$") else lowered
  if text.strip_suffix("k") is some(thousands) {
    return Amount.of((try read_cents(thousands)) * 1_000)
  }

  if text.strip_suffix("m") is some(millions) {
    // "1,250m" can mean one and a quarter million.
    if millions.has(',') { return none }
    return Amount.of(try Int(try read_cents(millions)).checked_mul(1_000_000))
  }

  read_cents(text)
}

fn read_cents(text: Str) -> Amount? {
  if not has_commas_in_place(text) or has_doubtful_point(text) { return none }
  Amount.of((try Dollars.read(text.replace(",", ""))).units)
}

// A comma may only separate thousands, since "12,50" can mean twelve and a half. So "0,500" has
// none to separate.
fn has_commas_in_place(text: Str) -> Bool {
  (whole, fraction) = text.cut('.')
  if fraction is some(digits) and digits.has(',') { return false }
  (first, some(rest)) = whole.cut(',') else return true
  if text.bytes.first_where(byte => byte.is_digit()) == '0' { return false }
  1 <= first.size <= 3 and rest.split(',').all(group => group.size == 3)
}

// "250.000" can mean a quarter of a million.
fn has_doubtful_point(text: Str) -> Bool {
  (whole, fraction) = text.cut('.')
  whole.size <= 3 and fraction?.size == 3
}

// Every run of spaces, of any kind, becomes one ordinary space. Invisible characters stay within a
// word, since some scripts need them, but a name with nothing visible comes out empty.
pub fn tidy(name: Str) -> Text {
  words = unicode.split_where(name, char => char.is_space() or char == braille_blank)
  unicode.trim(words.filter(word => has_visible(word)).join(" "))
}

fn has_visible(word: Str) -> Bool {
  for char in word.chars {
    if not is_invisible(char) { return true }
  }

  false
}

fn is_invisible(char: Char) -> Bool {
  unicode.is_default_ignorable(char) or unicode.category(char) == :control
}

// Names match if they have the same key. It leaves out capitals, invisible characters, the kind of
// space or apostrophe, and the dot of an i, which Turkish capitals keep and others don't.
pub fn name_key(name: Str) -> Text {
  var visible = ""
  for char in tidy(name).chars {
    if not is_invisible(char) { visible.push_char(char) }
  }

  var key = "", is_on_i = false
  for char in unicode.nfd(unicode.name_key(visible)).chars {
    if unicode.mark_category(char) is none { is_on_i = char is 'i' | 'ı' }
    if not (is_on_i and char == dot_above) { key.push_char(plain_form(char)) }
  }

  unicode.nfc(key)
}

table plain_form(char: Char) -> Char {
  'ı'  => 'i'
  '’' or '‘' or '\u{201b}' or '\u{2bc}' or '\u{ff07}' => '\''
  else => char
}

pub fn is_same_name(a: Str, b: Str) -> Bool { name_key(a) == name_key(b) }

// Those that have what's typed in their name. Unlike a match, a search ignores accents too.
pub fn search<T: Owned + Copy>(items: [T], typed: Str, name_of: fn(T) -> Text) -> List<T> {
  key = name_key(typed)
  items.filter(item => key.is_empty() or text_search.contains(name_key(name_of(item)), key))
}

// Gives a name the spelling that it already has, so that "ana" doesn't become a second salesperson.
// Older data can have one name in two spellings, so the closest comes first. It can have a blank
// one too, which a field that's left blank mustn't pick.
pub fn spelled_as_known(typed: Str, known: [Text]) -> Text {
  tidied = tidy(typed)
  if tidied.is_empty() { return tidied }
  if known.has(typed) { return typed }
  if known.has(tidied) { return tidied }
  key = name_key(typed)
  matching = known.filter(name => name_key(name) == key)
  matching.first_where(name => unicode.equals_no_case(name, typed))
    else matching.first()
    else tidied
}
