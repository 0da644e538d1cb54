import test_tabs { BrowserTab, css, in_row, open_tab }
import ../rules/examples {
  a_deal, edge_deals, five_deals_and_quotas, pipeline_of, q1, two_quarters_of_quotas, with_quotas,
}
import ../rules/pipeline { Pipeline }
import ../testing/readings { forecasts, on_offer, rows }
import ../testing/setup { open_board, store_board }

with test_tabs

test "the forecast is totaled by quarter and salesperson" {
  tab = open_board(edge_deals(), screen: "Forecast")
  expect tab.texts(css("tr")) == [
    "Salesperson Q1 2027 Q2 2027 All quarters",
    "Ana $8,500.01 $0.00 $8,500.01",
    "Bo $2,000.00 $6,000.00 $8,000.00",
    "Whole team $10,500.01 $6,000.00 $16,500.01",
  ]

  tab.click(in_row("Bo", "$6,000.00"))
  expect tab.texts(css(".deal-name")) == ["Quay"] and tab.value("Whose deals") == "Bo"
}

test "each quarter's column is stacked by stage, to one scale" {
  tab = open_board(edge_deals(), screen: "Forecast")
  expect forecasts(tab) == ["$10,500.01 Q1 2027", "$6,000.00 Q2 2027"]
  expect tab.count(css(".part")) == 4
  expect tab.name_of(css(".part.stage-won")) == "Won: $3,500.00"
  expect tab.attribute(css(".part.stage-won"), "style") == "height: 33.3%;"
  expect tab.attribute(css(".part.stage-negotiation"), "style") == "height: 57.1%;"
}

test "with no deals, it says so" {
  tab = open_board(Pipeline(), screen: "Forecast")
  expect tab.is_visible("There's nothing to forecast yet")
}

test "the chart marks the team's quota to the same scale, even in a quarter with no deals" {
  q3 = Quarter { year: 2027, number: 3 }
  tab = open_board(
    with_quotas(five_deals_and_quotas(), q3, [("Cy", 30_000_00)]),
    screen: "Forecast",
  )
  expect forecasts(tab) == [
    "$71,000.00 Q1 2027 Quota $120,000.00",
    "$15,000.00 Q2 2027",
    "$0.00 Q3 2027 Quota $30,000.00",
  ]
  expect tab.count(css(".mark")) == 2
  expect tab.attribute(css("[aria-label='Q1 2027'] .mark"), "style") == "height: 100%;"
  expect tab.attribute(css("[aria-label='Q3 2027'] .mark"), "style") == "height: 25%;"
  expect tab.attribute(css(".part.stage-won"), "style") == "height: 25%;"
}

test "a quota of $0 is marked, even with nothing else to draw" {
  tab = open_board(with_quotas(Pipeline(), q1, [("Cy", 0)]), screen: "Forecast")
  expect tab.attribute(css(".mark"), "style") == "height: 0%;"
  expect rows(tab) == ["Cy $0.00 $0.00", "Whole team $0.00 $0.00"]
}

test "Forecast and the pickers order names as Quotas does" {
  ordered: List<Text> = ["Bo", "bo", "de Vries", "Élise", "Rep 2", "Rep 10", "Zoe"]
  tab = open_board(pipeline_of(ordered.reversed().map(name => a_deal(name, :lead, 1, owner: name))))
  expect on_offer(tab) == ordered
  tab.click("Add deal")
  tab.press_in("Salesperson", "down")
  expect tab.texts(css("dialog [role=option]")) == ordered
  tab.click("Cancel")
  for screen in ["Forecast", "Quotas"] {
    tab.click(screen)
    expect tab.texts(css("tbody tr > :first-child")) == ordered + ["Whole team"]
  }
}

fn expect_figure_clear_of_line(tab: BrowserTab) {
  figure = tab.bounding_box(css("[aria-label='Q1 2027'] strong"))
  mark = tab.bounding_box(css("[aria-label='Q1 2027'] .mark"))
  expect figure.y >= mark.y + mark.height + 8.0
}

test "the sample's forecast is clear of its quota's line" {
  set_time_limit(120s)
  tab = open_tab("/?screen=forecast")
  expect tab.texts(css("[aria-label='Q1 2027'] strong")) == ["$354,275.00"]
  for width in [390, 1360] {
    tab.resize(width, 800)
    expect_figure_clear_of_line(tab)
  }
}

test "a forecast is clear of the line, whether the quota is below it, on it or above it" {
  set_time_limit(120s)
  tab = open_board(Pipeline(), screen: "Forecast")
  for dollars in [0, 70_000, 71_000, 75_000, 9_000_000] {
    pipeline = with_quotas(five_deals_and_quotas(), q1, [("Ana", dollars * 100), ("Bo", 0)])
    store_board(tab, pipeline)
    expect_figure_clear_of_line(tab)
  }
}

// Ana also has a quota in each of these quarters, which are counted from today's.
fn with_quotas_in(take pipeline: Pipeline, counts: [Int]) -> Pipeline {
  for count in counts {
    quarter = q1.plus(count) else panic("that's in the calendar")
    pipeline = with_quotas(pipeline, quarter, [("Ana", 100_000_00)])
  }

  pipeline
}

test "on a phone, the chart opens on today's quarter, or else on the nearest after or before it" {
  set_time_limit(120s)
  tab = open_board(Pipeline())
  tab.resize(390, 800)
  for (pipeline, label) in [
    (with_quotas_in(two_quarters_of_quotas(), [1, 2, 3, 4]), "Q1 2027"),
    (with_quotas_in(two_quarters_of_quotas(), [-4, -3, -2, -1, 1, 2, 3, 4]), "Q1 2027"),
    (with_quotas_in(Pipeline(), [-4, -3, -2, -1, 2, 3, 4, 5]), "Q3 2027"),
    (with_quotas_in(Pipeline(), [-6, -5, -4, -3, -2]), "Q3 2026"),
  ] {
    tab.click("Board")
    store_board(tab, pipeline)
    tab.click("Forecast")
    for _ in 0..2 {
      frame = tab.bounding_box(css(".scroller"))
      column = tab.bounding_box(css("[aria-label='{label}']"))
      expect tab.bounding_box(css(".chart")).width > frame.width
      expect frame.x <= column.x and column.x + column.width <= frame.x + frame.width
      tab.reload()
    }
  }
}
