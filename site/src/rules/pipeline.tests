import ./examples { a_deal, pipeline_of, q1, q2, renamed, two_quarters_of_quotas }

fn three_leads() -> Pipeline {
  pipeline_of([a_deal("A", :lead, 1), a_deal("B", :lead, 2), a_deal("C", :lead, 3)])
}

fn order(pipeline: Pipeline) -> Text { pipeline.deals.map(deal => deal.name).join("") }

test "putting a deal again replaces it where it is" {
  var pipeline = three_leads()
  pipeline.put(a_deal("B", :won, 9))
  expect order(pipeline) == "ABC"
  expect pipeline.find("B") == a_deal("B", :won, 9)
}

test "a moved deal lands ahead of its neighbor, or last" {
  var pipeline = three_leads()
  pipeline.move("C", :proposal, "A")
  expect order(pipeline) == "CAB" and pipeline.find("C")?.stage == Stage.proposal
  pipeline.move("A", :lead, none)
  expect order(pipeline) == "CBA"
  pipeline.move("C", :lead, "gone")
  expect order(pipeline) == "BAC"
}

test "a deal that has gone can't be moved or removed again" {
  var pipeline = three_leads()
  pipeline.remove("B")
  pipeline.remove("B")
  pipeline.move("B", :won, none)
  expect order(pipeline) == "AC"
}

test "saved text that has a deal twice isn't read" {
  saved = json.encode(three_leads())
  expect json.try_decode<Pipeline>(saved) == three_leads()
  expect json.try_decode<Pipeline>(saved.replace(`"id":"B"`, `"id":"A"`)) is none
}

fn seat(owner: Str, quarter: Quarter) -> Seat { Seat { owner, quarter } }

test "a quota is set, changed and cleared, and someone who has one is a salesperson" {
  var pipeline = three_leads()
  for amount in [5, 0] {
    pipeline.set_quota(seat("Cy", q1), amount)
    expect pipeline.quotas.into_list() == [(seat("Cy", q1), amount)]
    expect pipeline.owners() == ["Ana", "Cy"]
  }

  pipeline.set_quota(seat("Cy", q1), none)
  expect pipeline == three_leads()
}

test "copying fills in just the missing quotas, and $0 isn't missing" {
  var pipeline = Pipeline()
  for (owner, amount) in [("Ana", 1), ("Bo", 2), ("Cy", 0)] {
    pipeline.set_quota(seat(owner, q1), amount)
  }

  pipeline.set_quota(seat("Bo", q2), 0)
  pipeline.set_quota(seat("Di", Quarter { year: 2026, number: 1 }), 4)
  pipeline.copy_quotas(q1, q2)
  expect ["Ana", "Bo", "Cy", "Di"].map(owner => pipeline.quotas.get(seat(owner, q2)))
    == [some(1), some(0), some(0), none]
}

test "quotas read back, and text from before there were any has none" {
  older = `{"deals":[],"odds":{"lead":10,"qualified":25,"proposal":50,"negotiation":75}}`
  expect json.try_decode<Pipeline>(older) == Pipeline()

  var pipeline = Pipeline()
  pipeline.set_quota(seat("Ana", q1), 700)
  pipeline.set_quota(seat("Bo", q1), 0)
  saved = json.encode(pipeline)
  expect json.try_decode<Pipeline>(saved) == pipeline
  for (good, bad) in [("700", "-700"), (`"number":1`, `"number":5`), ("Bo", "Ana")] {
    expect json.try_decode<Pipeline>(saved.replace(good, bad)) is none
  }
}

test "a new name goes on all of a person's deals and quotas, and nothing else changes" {
  before = two_quarters_of_quotas()
  after = renamed(before, "Bo", "Abe")
  expect after.deals
    == before.deals[..2] + before.deals[2..].map(deal => Deal { ..deal, owner: "Abe" })
  expect after.quotas.into_list()
    == [(seat("Ana", q1), 100_000_00), (seat("Abe", q1), 20_000_00), (seat("Abe", q2), 40_000_00)]
  expect before.under(after.naming) == after and after.under(before.naming) == before
  expect json.try_decode<Pipeline>(json.encode(after)) == after
}

test "a name that's blank, unchanged or anyone else's changes nothing" {
  var pipeline = two_quarters_of_quotas()
  pipeline.rename("Ana", each("", "Ana", "Bo", "bO", "CY"), ["Cy"])
  expect pipeline == two_quarters_of_quotas()
}

test "someone who's given an old name is another person, even after the rename is undone" {
  before = pipeline_of([a_deal("A", :lead, 1, owner: "Bo")])
  var after = renamed(before, "Bo", "Abe")
  after.put(a_deal("B", :lead, 1, owner: "Bo"))
  expect before.under(after.naming).owners() == ["Abe"]
  expect after.under(before.naming).deals.map(deal => deal.owner) == ["Bo", "Bo (2)"]
}

type Name = ana | bo | cy
type Step = add(Name) | remove_first | rename(Name, Name) | review | undo | redo

// No deal is reassigned here. So a deal has one name wherever it's shown, and two deals that were
// once two people's are never one person's.
test "through any renames, Undo and Redo, nobody is split in two or merged" (steps: List<Step>) {
  set_time_limit(120s)
  var boards = List.filled(1, Pipeline()), current = 0, reviews = List<Pipeline>()
  var were_together = Map<(Text, Text), Bool>()
  for at, step in steps {
    var board = copy boards[current]
    shown = board.deals + reviews.flat_map(review => review.under(board.naming).deals)
    for one in shown {
      for other in shown {
        are_together = one.owner == other.owner
        expect are_together or one.id != other.id
        expect were_together.get_or_insert((one.id, other.id), are_together) == are_together
      }
    }

    match step {
      :add(name) => board.put(a_deal("{at}", :lead, 1, owner: name.name))
      :remove_first => if board.deals.first()?.id is some(id) { board.remove(id) }
      :rename(from, to) => board.rename(from.name, to.name, shown.map(deal => deal.owner))
      :review => reviews.push(board)
      :undo => current = max(current - 1, 0)
      :redo => current = min(current + 1, boards.size - 1)
    }

    if step is not (:undo | :redo) and board != boards[current] {
      current += 1
      boards = boards[..current] + [board]
    }
  }
}
