// The quarter and the salesperson that the person is looking at, which every screen shares.
import ../rules/forecast { Scope }
import ../rules/names { in_order }
import ../rules/naming { Person }
import ../rules/quarter { Quarter }
import ./calendar
import ./deals
import ./people
import ./reviews

const quarters_ahead = 4

var chosen_quarter: Quarter? = Quarter.of(calendar.today)

// This isn't a name, so the choice lasts through a rename or its Undo, in any tab.
var chosen_person: Person? = none

pub live scope = Scope {
  quarter: @chosen_quarter,
  owner: @chosen_person.map(person => people.name_of(person)),
}

live coming_quarters = List
  .filled_by(quarters_ahead + 1, count => Quarter.of(calendar.today).plus(count))
  .filter_map(quarter => quarter)

live board_quarters: List<Quarter> = if deals.shown is some(pipeline) {
  pipeline.deals.map(deal => deal.quarter()) + pipeline.quota_quarters()
} else {
  []
}

live past_quarters = reviews.snapshots.flat_map(snapshot => {
  forecast.quarters(snapshot.pipeline) + snapshot.pipeline.quota_quarters()
})

live past_owners = people.past_pipelines.flat_map(pipeline => pipeline.owners())

// What's chosen is always on offer, even after its last deal has gone.
pub live quarters = choices(@board_quarters + @past_quarters + @coming_quarters, @scope.quarter)

pub live owners = in_order(choices(deals.owners + @past_owners, @scope.owner))

pub live period: Text = @scope.quarter?.label() else "All quarters"

// Anyone on offer keeps their spelling. If a name has two, the one on the board comes first.
pub fn spelled(typed: Str) -> Text { names.spelled_as_known(typed, deals.owners + @owners) }

pub fn show(wanted: Scope) {
  show_quarter(wanted.quarter)
  show_owner(wanted.owner)
}

pub fn show_quarter(quarter: Quarter?) { @chosen_quarter = quarter }

pub fn show_owner(owner: Text?) { @chosen_person = owner.map(name => people.called(name)) }

pub fn start_over() { show(Scope { quarter: Quarter.of(calendar.today) }) }

fn choices<T: Key + Ordered + Owned + Copy>(found: [T], chosen: T?) -> List<T> {
  var distinct = Set.of(found)
  if chosen is some(choice) { distinct.add(choice) }
  distinct.keys().sorted()
}
