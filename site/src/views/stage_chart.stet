// A chart with a column for each of several forecasts, stacked by stage.
import browser
import ../rules/deal { Cents }
import ../rules/forecast { Scope, counted_stages, total, totals_by_stage }
import ../rules/pipeline { Pipeline }
import ../rules/stage { Stage }
import ./money

pub type Column { label: Text, total: Cents, parts: List<(Stage, Cents)>, quota: Cents? }

pub fn Column.new(label: Str, pipeline: Pipeline, scope: Scope, quota: Cents? = none) -> Column {
  Column { label, total: total(pipeline, scope), parts: totals_by_stage(pipeline, scope), quota }
}

// A chart that's too wide opens on the column at `opens_on`, or else on the last.
pub view StageChart(columns: [Column], title: Str, opens_on: Size? = none) {
  live tallest = columns.map(column => max(column.total, column.quota else 0)).max() else 0
  live has_quotas = columns.any(column => column.quota is not none)

  <div class="card stack">
    <div class="row">
      <h2>{title}</h2>
      <div class="legend end">
        for stage in counted_stages { <span class="stage-{stage.name}">{stage.label}</span> }
        if @has_quotas {
          <span class="quota">"Team quota"</span>
        }
      </div>
    </div>
    <div class="scroller" on.mount={if opens_on is some(at) { scroll_to(element, at) }}>
      <div class="chart">
        for at, column in columns key at {
          <Stack column={column} tallest={@tallest} has_quotas={@has_quotas}/>
        }
      </div>
    </div>
  </div>
}

// Unlike Window.scroll_into_view, this never moves the page up or down.
fn scroll_to(scroller: HTMLElement, at: Size) {
  column = scroller.query_selector(".column:nth-child({at + 1})") else return
  offset = column.get_bounding_client_rect().left - scroller.get_bounding_client_rect().left
  scroller.scroll_left = (scroller.scroll_left + offset).floor()
}

// A column has one tooltip for all its parts, so that it's one stop for the Tab key.
//
// A total that's near a quota's line reads as the quota. So if the chart has any such line, its
// totals go under the columns.
view Stack(column: Column, tallest: Cents, has_quotas: Bool) {
  live parts = column.parts.filter(((_, cents)) => cents > 0)
  live tip = @parts.map(((stage, cents)) => name_of(stage, cents)).join(" · ")
  live figure = "{money.exact(column.total)} "

  <div
    class="column"
    role="group"
    aria-label={column.label}
    tabindex="0"
    data-tip={if not @parts.is_empty() { @tip }}
  >
    <div class="plot">
      if not has_quotas { <strong>{@figure}</strong> }
      for (stage, cents) in @parts key stage {
        <div
          class="part stage-{stage.name}"
          role="img"
          aria-label={name_of(stage, cents)}
          style.height="{height_of(cents, tallest)}%"
        ></div>
      }
      if column.quota is some(quota) {
        <div class="mark" style.height="{height_of(quota, tallest)}%"></div>
      }
    </div>
    if has_quotas { <strong>{@figure}</strong> }
    <span class="muted">{column.label}</span>
    if column.quota is some(quota) {
      <small>" Quota "</small><small>{money.exact(quota)}</small>
    }
  </div>
}

// A quota of $0 may be all that there is to draw.
fn height_of(cents: Cents, tallest: Cents) -> F64 {
  if cents == 0 { 0.0 } else { (100.0 * F64(cents) / F64(tallest)).round_to(1) }
}

fn name_of(stage: Stage, cents: Cents) -> Text { "{stage.label}: {money.exact(cents)}" }
