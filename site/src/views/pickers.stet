// The selects that choose a quarter and a salesperson.
import ../state/focus

pub view QuarterPicker() {
  <select
    aria-label="Quarter"
    value={focus.period}
    on.change={focus.show_quarter(focus.quarters.first_where(quarter => quarter.label() == value))}
  >
    for quarter in focus.quarters key quarter {
      <option value={quarter.label()}>{quarter.label()}</option>
    }
    <option value="All quarters">"All quarters"</option>
  </select>
}

pub view ScopePickers() {
  <QuarterPicker/>
  <select aria-label="Whose deals" value={focus.scope.owner} on.change={focus.show_owner(value)}>
    <option value="">"Whole team"</option>
    for owner in focus.owners { <option value={owner}>{owner}</option> }
  </select>
}
