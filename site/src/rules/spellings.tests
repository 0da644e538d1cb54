// However a name is spelled, it's one deal or salesperson wherever it's matched. Any other name is
// another.
import ./deal { Deal }
import ./examples { a_deal, heading, pipeline_of }
import ./names { Refusal }
import ./spreadsheet

// The ways to write each sign of a name are between the bars.
table Sign    | ways: Str {
  a           | "a|A"
  cyrillic_a  | "\u{430}|\u{410}"
  a_with_dot  | "ȧ|Ȧ|a\u{307}"
  i           | "i|I|ı|İ|i\u{307}|I\u{307}"
  i_with_tail | "į|Į|ı\u{328}|İ\u{328}"
  i_acute     | "í|Í|i\u{301}|ı\u{301}|I\u{200d}\u{301}"
  sharp_s     | "ß|ẞ|SS"
  apostrophe  | "'|’|‘|\u{201b}|\u{2bc}|\u{ff07}"
  space       | " |  |\t|\u{a0}|\u{2009}|\u{202f}|\u{3000}|\u{2800}| \u{200b} "
}

const invisibles: List<Text> = [
  "",
  "",
  "",
  "\u{200b}",
  "\u{ad}",
  "\u{feff}",
  "\u{200e}",
  "\u{fe0f}",
]

data Spelling { way: u8, invisible: u8 }

fn Spelling.of(self, sign: Sign) -> Text {
  ways = sign.ways.split('|').list()
  "{ways[Int(@way) % ways.size]}{invisibles[Int(@invisible) % invisibles.size]}"
}

// One name, in two spellings.
type Signs = List<(Sign, Spelling, Spelling)> where it.size <= 8

fn spelled_twice(signs: Signs) -> (Text, Text) {
  one = signs.map(((sign, spelling, _)) => spelling.of(sign))
  other = signs.map(((sign, _, spelling)) => spelling.of(sign))
  ("X{one.join("")}x", "x{other.join("")}X")
}

fn expect_matching(saved: Str, typed: Str, is_same: Bool) {
  board = pipeline_of([a_deal(saved, :won, 1, owner: saved)])
  sheet = "{heading}\n{typed},{typed},Won,1,2027-03-25"
  imported = spreadsheet.read(sheet, board, "new")[0]
  expect (imported.id == saved) == is_same
  expect (imported.owner == saved) == is_same
  expect (names.spelled_as_known(typed, [saved]) == saved) == is_same
  expect (names.refusal("Ana", names.tidy(typed), [saved]) == Refusal.taken(saved)) == is_same
  expect names.search(board.deals, typed, deal => "The {deal.name} Co").size == 1 or not is_same
}

test "no spelling makes a second deal or salesperson" (signs: Signs) {
  (saved, typed) = spelled_twice(signs)
  expect_matching(saved, typed, true)
}

test "every way to write a sign matches that sign, and no other" {
  for one in Sign.all {
    for other in Sign.all {
      for saved in one.ways.split('|') {
        for typed in other.ways.split('|') {
          expect_matching("X{saved}x", "X{typed}x", one == other)
        }
      }
    }
  }
}

test "two spellings that were saved apart come back from their export as they were" (signs: Signs) {
  (one, other) = spelled_twice(signs)
  board = [a_deal(one, :won, 1, owner: one), a_deal(other, :lead, 2, owner: other)]
  expect spreadsheet.read(spreadsheet.write(board), pipeline_of(board), "new") == board
}
