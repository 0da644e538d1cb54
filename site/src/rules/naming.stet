// Which salesperson each name stands for, through any renames.
//
// Deals and quotas go by name, and a snapshot keeps the names that it was saved with. So each
// pipeline has a Naming, which says who its names stand for. Every name stands for just one person,
// who may not have turned up yet, and every person has just one name. A name can therefore be
// carried from any pipeline to any other, even across an Undo, and two people are never merged.
import json { Json }

// A person's id is the name that they'd have if nobody had been renamed.
pub data Person { id: Text }

// Two people exchange their names.
pub data Swap { one: Text, other: Text }
pub Swap is Json

fn Swap.apply(self, name: Str) -> Text {
  if name == @one { @other } else if name == @other { @one } else { name }
}

// The swaps are in order, from the oldest.
pub data Naming { swaps: List<Swap> = [] }
pub Naming is Json

pub fn Naming.name_of(self, person: Person) -> Text {
  claim result == after_swaps(@swaps, person.id)

  var name = person.id
  for swap in @swaps { name = swap.apply(name) }

  name
}

pub fn Naming.person_called(self, name: Str) -> Person {
  claim every person: Person {
    (person == result) == (after_swaps(@swaps, person.id) == name)
  }

  var id: Text = name
  for swap in reverse @swaps { id = swap.apply(id) }

  Person { id }
}

spec fn after_swaps(swaps: [Swap], name: Text) -> Text {
  last = swaps.last() else return name
  before = after_swaps(swaps[..swaps.size - 1], name)
  if before == last.one { last.other } else if before == last.other { last.one } else { before }
}

// What the person who has this name here is called there.
pub fn Naming.carry(self, name: Str, there: Naming) -> Text {
  claim there.person_called(result) == @person_called(name)

  there.name_of(@person_called(name))
}

// `to` mustn't be anyone's on `listed`. Whoever it stood for steps aside, and `from` goes to
// someone new. Each of those two has a spare name while the name isn't theirs, which only shows if
// Undo or Redo takes the board across this rename while a snapshot has them.
pub fn Naming.with_rename(self, from: Str, to: Str, listed: [Text]) -> Naming {
  proved require to != from and not listed.has(to)
  claim @carry(from, result) == to
  claim every name in listed { name == from or @carry(name, result) == name }

  taken = listed + [from, to] + @swaps.flat_map(swap => [swap.one, swap.other])
  aside = spare_name(to, taken)
  newcomer = spare_name(from, taken + [aside])
  Naming {
    swaps: @swaps + [
      Swap { one: to, other: aside },
      Swap { one: from, other: to },
      Swap { one: from, other: newcomer },
    ],
  }
}

fn spare_name(name: Str, taken: [Text]) -> Text {
  claim not taken.has(result)

  var number = 2
  loop {
    spare = "{name} ({number})"
    if not taken.has(spare) { return spare }
    number += 1
  }
}
