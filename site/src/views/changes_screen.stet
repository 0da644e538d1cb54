// Says why the forecast moved between two reviews, or between a review and now.
import icons { Icon }
import locale
import widgets/toasts
import ../rules/changes { Reason }
import ../rules/snapshot { Snapshot }
import ../state/comparison { Span }
import ../state/deals
import ../state/focus
import ../state/reviews
import ./against_quota { AgainstQuota }
import ./change_table { ChangeTable }
import ./pickers { ScopePickers }
import ./slipping_list { SlippingList }
import ./waterfall_chart { WaterfallChart }
import ./wording

pub view ChangesScreen() {
  <header>
    <h1>"Why it moved"</h1>
    <div class="tools">
      if comparison.span is some(span) { <SpanPickers span={span}/> }
      <ScopePickers/>
    </div>
  </header>
  if comparison.span is some(span) {
    <Account span={span}/>
  } else {
    <div class="empty">
      <Icon name={icons.camera}/>
      <h2>"There's nothing to compare yet"</h2>
      if deals.shown is none {
        <p>"Without your saved deals, it takes two snapshots."</p>
      } else {
        <p>"Save a snapshot, and every change after it will be accounted for here."</p>
      }
    </div>
  }
}

view SpanPickers(span: Span) {
  live from: Text = reviews.snapshots.get(span.from)?.id else ""
  live to: Text? = reviews.snapshots.get(span.to)?.id

  <select aria-label="Compare from" value={@from} on.change={comparison.choose(value, @to)}>
    for at, snapshot in reviews.snapshots if at + 1 < comparison.position_count key snapshot.id {
      <option value={snapshot.id}>{name_of(snapshot)}</option>
    }
  </select>
  <span class="muted wide-only">"to"</span>
  <select aria-label="Compare to" value={@to} on.change={comparison.choose(@from, value)}>
    for at, snapshot in reviews.snapshots if at > span.from key snapshot.id {
      <option value={snapshot.id}>{name_of(snapshot)}</option>
    }
    if deals.shown is not none { <option value="">"Now"</option> }
  </select>
}

fn name_of(snapshot: Snapshot) -> Text {
  when = locale.date_time(snapshot.taken_at)
  if snapshot.note.is_empty() { when } else { "{when} · {snapshot.note}" }
}

view Account(span: Span) {
  var picked: Reason? = none

  live bridge = span.bridge()
  live gaps = span.gap_bridge()
  live listed = @bridge.changes().filter(change => @picked is none or @picked == change.reason)
  live slipping = comparison.slipping_at(span.to).filter(trail => trail.touches(focus.scope))
  live from = comparison.day_at(span.from)
  live to = comparison.day_at(span.to)
  live if_empty = if @picked is not none {
    "No change has this reason."
  } else if @gaps is some(gaps) and not gaps.lines.is_empty() {
    "No deal changed."
  } else {
    "Nothing changed."
  }

  <div class="card stack">
    <div class="row">
      <h2 class="headline">{wording.headline(@bridge, focus.scope)}</h2>
      <button
        class="ghost end"
        on.click={copy_text(wording.report(@bridge, @gaps, focus.scope, @from, @to, @slipping))}
      >
        <Icon name={icons.clipboard_copy}/>"Copy as text"
      </button>
    </div>
    <WaterfallChart bridge={@bridge} from={@from} to={@to} picked={edit @picked}/>
  </div>
  <div class="columns">
    <section class="wide">
      <header>
        if @picked is some(reason) {
          <h2>"Deal by deal: {reason.label}"</h2>
          <button class="link" on.click={@picked = none}>"Show all"</button>
        } else {
          <h2>"Deal by deal"</h2>
        }
      </header>
      <ChangeTable changes={@listed} empty={@if_empty}/>
    </section>
    <section>
      <h2>"Keeps slipping"</h2>
      <SlippingList trails={@slipping}/>
    </section>
  </div>
  if @gaps is some(gaps) { <AgainstQuota bridge={gaps} from={@from} to={@to}/> }
}

action copy_text(text: Text) {
  skip if running

  if await Clipboard.write(text) {
    toasts.show("Copied.", kind: :success)
  } else {
    toasts.show("This browser wouldn't copy it.", kind: :error)
  }
}
