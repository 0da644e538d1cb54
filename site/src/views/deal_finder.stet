// A search field that finds a deal in any quarter.
import widgets/combobox { Combobox }
import ../rules/deal { Deal }
import ../rules/names

const most_listed = 12

pub view DealFinder(deals: [Deal], on.find: Deal) {
  var typed = ""

  live matches = names.search(deals, @typed, deal => deal.name)

  fn pick(deal: Deal) {
    @typed = ""
    on.find(deal)
  }

  <Combobox
    aria-label="Find a deal"
    placeholder="Find a deal"
    mode={:auto_highlight}
    no_options="No deal has that name."
    text={@typed}
    options={@matches[..min(@matches.size, most_listed)]}
    on.input={@typed = value}
    on.pick={pick(value)}
  >
    view row(deal) {
      "{deal.name} " <small class="muted">{deal.quarter().label()}</small>
    }
  </Combobox>
}
