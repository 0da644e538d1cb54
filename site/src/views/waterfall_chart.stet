// Draws a bridge as a waterfall. Each leg is a button, which picks out its reason.
import ../rules/bridge { Bridge }
import ../rules/changes { Reason }
import ../rules/waterfall { Bar, Waterfall }
import ./money { Signed }

pub view WaterfallChart(bridge: Bridge, from: Str, to: Str, edit picked: Reason?) {
  live chart = Waterfall(bridge)

  <div
    class="waterfall"
    class.cut-off={@chart.floor > 0}
    role="group"
    aria-label="Changes by reason"
  >
    <div class="step total">
      <Step label={from} bar={@chart.start}>{money.exact(bridge.start)}</Step>
    </div>
    for at, leg in bridge.legs key leg.reason {
      <button
        class="plain step"
        class.gain={leg.cents > 0}
        class.loss={leg.cents < 0}
        aria-label="{leg.reason.label} {money.signed(leg.cents)}"
        aria-pressed={@picked == leg.reason}
        on.click={@picked = if @picked == leg.reason { none } else { leg.reason }}
      >
        <Step label={leg.reason.label} bar={@chart.legs[at]}><Signed cents={leg.cents}/></Step>
      </button>
    }
    <div class="step total"><Step label={to} bar={@chart.end}>{money.exact(bridge.end)}</Step></div>
  </div>
  <p class="caption">
    "Pick a reason to list only its deals."
    if @chart.floor > 0 { " The axis starts at {money.plain(@chart.floor)}." }
  </p>
}

view Step(label: Str, bar: Bar, children: view()) {
  <span
    class="track"
    style.--from="{bar.from.round_to(1)}%"
    style.--to="{bar.to.round_to(1)}%"
  ></span>
  <span class="label">"{label} "</span>
  <span class="figure">children()</span>
}
