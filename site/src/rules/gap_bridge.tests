import ./bridge { Bridge }
import ./examples { a_deal, five_deals_and_quotas, pipeline_of, q1, q2, renamed, with_quotas }
import ./quota { Seat }
import ./stage { Percent, Stage }

test "going from no quota to $0 is a difference, with no effect on the gap" {
  before = five_deals_and_quotas()
  bridge = GapBridge.between(before, with_quotas(before, q1, [("Cy", 0)]), Scope { quarter: q1 })
  expect bridge?.lines
    == [Line { owner: "Cy", forecast_change: 0, old_quota: none, new_quota: 0, effect: 0 }]
}

// There are few names, quarters and quotas here, so that two generated sides have much in common.
type Person = ana | bo | cy
type Few = Int where 0 <= it <= 3
data Sketch { person: Person, stage: Stage, amount: u8, is_late: Bool }
data Side { deals: List<Sketch>, quotas: List<(Person, Bool, Few)>, chance: Percent }

fn Side.pipeline(self) -> Pipeline {
  var pipeline = Pipeline()
  for at, sketch in @deals {
    closes = if sketch.is_late { "2027-04-01" } else { "2027-03-31" }
    pipeline.put(
      a_deal("{at}", sketch.stage, sketch.amount, closes: closes, owner: sketch.person.name)
    )
  }

  for (person, is_late, amount) in @quotas {
    pipeline.set_quota(Seat { owner: person.name, quarter: if is_late { q2 } else { q1 } }, amount)
  }

  pipeline.set_odds(:proposal, @chance)
  pipeline
}

// What follows is a plain model of README.md's rules, for Q1.
fn Side.forecast(self, person: Person) -> Int {
  chances: List<Int> = [10, 25, @chance, 75, 100, 0]
  theirs = @deals.filter(deal => deal.person == person and not deal.is_late)
  theirs.sum(deal => (chances[Int(deal.stage)] * deal.amount + 50) / 100)
}

fn Side.quota(self, person: Person) -> Int? {
  (try @quotas.last_where(quota => quota.0 == person and not quota.1)).2
}

fn Side.gap(self, people: [Person]) -> Int? {
  if people.all(person => @quota(person) is none) { return none }
  people.sum(person => @forecast(person) - (@quota(person) else 0))
}

test "the gaps and the lines between them are those of a plain model" (
  was: Side,
  now: Side,
  only: Person?,
) {
  people = Person.all.filter(person => only is none or only == person)
  (start, end) = (was.gap(people), now.gap(people))
  found =
    GapBridge.between(was.pipeline(), now.pipeline(), Scope { quarter: q1, owner: only?.name })
  expect (found is none) == (start is none and end is none)
  bridge = found else return
  expect (bridge.start, bridge.end) == (start, end)

  moved = people.filter(
    person => (was.forecast(person), was.quota(person)) != (now.forecast(person), now.quota(person))
  )
  expect bridge.lines == moved.map(person => {
    forecast_change = now.forecast(person) - was.forecast(person)
    (old_quota, new_quota) = (was.quota(person), now.quota(person))
    effect = forecast_change + (old_quota else 0) - (new_quota else 0)
    Line {
      owner: person.name,
      forecast_change,
      old_quota,
      new_quota,
      effect: if start is none or end is none { none } else { effect },
    }
  })
}

test "quotas make no difference to a deal's lines" (was: Side, now: Side, only: Person?) {
  (bare_was, bare_now) = (Side { ..was, quotas: [] }, Side { ..now, quotas: [] })
  for scope in [Scope { quarter: q1, owner: only?.name }, Scope { owner: only?.name }] {
    expect Bridge(was.pipeline(), now.pipeline(), scope)
      == Bridge(bare_was.pipeline(), bare_now.pipeline(), scope)
  }
}

test "among other changes, a rename adds no line or row, and takes none away" (
  was: Side,
  now: Side,
  only: Person?,
) {
  (before, after) = (was.pipeline(), now.pipeline())

  // The new name is in the same place in the order as the old.
  renamed_after = renamed(after, "bo", "bob")
  renamed_before = before.under(renamed_after.naming)
  scope = Scope { quarter: q1, owner: only?.name }
  renamed_scope = Scope { ..scope, owner: scope.owner?.replace("bo", "bob") }
  expect effects(Bridge(renamed_before, renamed_after, renamed_scope))
    == effects(Bridge(before, after, scope))
  expect GapBridge.between(renamed_before, renamed_after, renamed_scope)?.lines
    == GapBridge.between(before, after, scope)?.lines
      .map(line => { Line { ..line, owner: line.owner.replace("bo", "bob") } })
}

fn effects(bridge: Bridge) -> List<Text> {
  bridge.changes().map(change => "{change.now.deal.id} {change.reason.name} {change.cents}")
}
