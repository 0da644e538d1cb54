// The names of deals and salespeople: how they're tidied, when two are the same, and their order.
import text_search
import unicode
import extra/text_order

// Unicode counts this as a symbol, but it shows as a space.
const braille_blank: Char = '\u{2800}'
const dot_above: Char = '\u{307}'

// Every run of spaces, of any kind, becomes one ordinary space. Invisible characters stay within a
// word, since some scripts need them, but a name with nothing visible comes out empty.
pub fn tidy(name: Str) -> Text {
  words = unicode.split_where(name, char => is_space(char))
  unicode.trim(words.filter(word => not is_blank(word)).join(" "))
}

// Whether there's nothing to see.
pub fn is_blank(name: Str) -> Bool {
  for char in name.chars {
    if not (is_space(char) or is_invisible(char)) { return false }
  }

  true
}

fn is_space(char: Char) -> Bool { char.is_space() or char == braille_blank }

fn is_invisible(char: Char) -> Bool {
  unicode.is_default_ignorable(char) or unicode.category(char) == :control
}

// Names match if they have the same key. It leaves out capitals, invisible characters, the kind of
// space or apostrophe, and the dot of an i, which Turkish capitals keep and others don't.
pub fn name_key(name: Str) -> Text {
  var visible = ""
  for char in tidy(name).chars {
    if not is_invisible(char) { visible.push_char(char) }
  }

  var key = "", is_on_i = false
  for char in unicode.nfd(unicode.name_key(visible)).chars {
    if unicode.mark_category(char) is none { is_on_i = char is 'i' | 'ı' }
    if not (is_on_i and char == dot_above) { key.push_char(plain_form(char)) }
  }

  unicode.nfc(key)
}

table plain_form(char: Char) -> Char {
  'ı'  => 'i'
  '’' or '‘' or '\u{201b}' or '\u{2bc}' or '\u{ff07}' => '\''
  else => char
}

pub fn is_same_name(a: Str, b: Str) -> Bool { name_key(a) == name_key(b) }

// Those that have what's typed in their name. Unlike a match, a search ignores accents too.
pub fn search<T: Owned + Copy>(items: [T], typed: Str, name_of: fn(T) -> Text) -> List<T> {
  key = name_key(typed)
  items.filter(item => key.is_empty() or text_search.contains(name_key(name_of(item)), key))
}

// Gives a name the spelling that it already has, so that "ana" doesn't become a second salesperson.
// Older data can have one name in two spellings, so the closest comes first. It can have a blank
// one too, which a field that's left blank mustn't pick.
pub fn spelled_as_known(typed: Str, known: [Text]) -> Text {
  tidied = tidy(typed)
  if tidied.is_empty() { return tidied }
  if known.has(typed) { return typed }
  if known.has(tidied) { return tidied }
  key = name_key(typed)
  matching = known.filter(name => name_key(name) == key)
  matching.first_where(name => unicode.equals_no_case(name, typed))
    else matching.first()
    else tidied
}

// The known spellings of each name, for matching many names without searching them all.
pub type Roster { by_key: Map<Text, List<Text>> }

pub fn Roster.new(known: [Text]) -> Roster {
  var by_key = Map<Text, List<Text>>()
  for name in known { by_key.get_or_insert(name_key(name), []).push(name) }
  Roster { by_key }
}

// Gives a name its known spelling. A new one keeps this spelling from now on.
pub fn Roster.enroll(edit self, typed: Str) -> Text {
  edit known = @by_key.get_or_insert(name_key(typed), [])
  if known.is_empty() { known.push(tidy(typed)) }
  spelled_as_known(typed, known)
}

pub type Refusal = blank | taken(by: Text)

// Why the salesperson `from` can't be renamed to `to`, if there's a reason. Keeping a name is
// always fine.
pub fn refusal(from: Str, to: Str, listed: [Text]) -> Refusal? {
  spec is_anothers = listed.any(name => name != from and is_same_name(name, to))
  claim (result is none) == (to == from or not (to.is_empty() or is_anothers))

  if to == from { return none }
  if to.is_empty() { return :blank }
  :taken(try listed.first_where(name => name != from and is_same_name(name, to)))
}

// The order of every list of people. Names that differ only in capitals or accents have the same
// key, so the name itself settles those.
pub fn in_order(names: [Text]) -> List<Text> {
  claim is_permutation(result, names)

  names.sorted_by(name => (text_order.sort_key(name), name))
}
