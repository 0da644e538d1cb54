// A search field that finds a deal in any quarter.
import text_search
import widgets/combobox { Combobox }
import ../rules/deal { Deal }
import ../state/deals

const most_listed = 12

pub view DealFinder(on.find: Deal) {
  var typed = ""

  live matches = deals.pipeline.deals.filter(deal => text_search.contains(deal.name, @typed.trim()))

  fn pick(deal: Deal) {
    @typed = ""
    on.find(deal)
  }

  <Combobox
    aria-label="Find a deal"
    placeholder="Find a deal"
    mode={:auto_highlight}
    no_options="No deal has that name."
    text={@typed}
    options={@matches[..min(@matches.size, most_listed)]}
    on.input={@typed = value}
    on.pick={pick(value)}
  >
    view row(deal) {
      "{deal.name} " <small class="muted">{deal.quarter().label()}</small>
    }
  </Combobox>
}
