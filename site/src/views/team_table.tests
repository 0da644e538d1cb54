import test_tabs
import ../rules/examples { a_deal, pipeline_of, q1, with_quotas }
import ../testing/readings { rows }
import ../testing/setup { open_board }

with test_tabs

test "the whole team's row is on every page, of Quotas and of Forecast" {
  names = List.filled_by(30, at => "Rep {at + 1}")
  leads = pipeline_of(names.map(name => a_deal(name, :lead, 1_000_00, owner: name)))
  tab = open_board(with_quotas(leads, q1, names.map(name => (name[..], some(1_000_00)))))
  for (screen, figures, team) in [
    (
      "Quotas",
      "$1,000.00 $0.00 0% $100.00 $900.00 short 1.0×",
      "Whole team $30,000.00 $0.00 0% $3,000.00 $27,000.00 short 1.0×",
    ),
    ("Forecast", "$100.00 $100.00", "Whole team $3,000.00 $3,000.00"),
  ] {
    tab.click(screen)
    listed = names.map(name => "{name} {figures}")
    expect rows(tab) == listed[..25] + [team]
    tab.click("Next page")
    expect rows(tab) == listed[25..] + [team]
  }
}
