// A field for a salesperson's name, which suggests the team's and accepts a new one.
import widgets/combobox { Combobox }
import ../rules/names
import ../state/deals

pub view OwnerField(edit owner: Text) {
  // With a whole name in the field, the only reason to open the list is to pick someone else.
  live suggested = if deals.owners.has(@owner) {
    deals.owners
  } else {
    names.search(deals.owners, @owner, name => name)
  }

  <label>
    "Salesperson"
    <Combobox text={@owner} options={@suggested} on.input={@owner = value} on.pick={@owner = value}>
      view row(name) { {name} }
    </Combobox>
  </label>
}
