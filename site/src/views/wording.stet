// Puts a comparison into words.
import locale
import ../rules/bridge { Bridge }
import ../rules/changes { Change, Version }
import ../rules/forecast { Scope }
import ../rules/gap_bridge { GapBridge, Line }
import ../rules/slipping { Trail }
import ./gap
import ./money

pub fn headline(bridge: Bridge, scope: Scope) -> Text {
  whose = if scope.owner is some(owner) { "{owner}'s" } else { "The" }
  subject = "{whose} {scope.quarter?.label() else "total"} forecast"
  difference = bridge.difference()
  if difference == 0 { return "{subject} held at {money.exact(bridge.end)}" }
  verb = if difference > 0 { "rose" } else { "fell" }
  "{subject} {verb} by {money.exact(difference.abs())} to {money.exact(bridge.end)}"
}

pub fn what_happened(change: Change) -> Text {
  (was, now) = (change.was.deal, change.now.deal)
  match change.reason {
    :new | :deleted => "{money.plain(now.amount)} at {chance_of(change.now)}"
    :won | :lost if change.is_new => "New deal of {money.plain(now.amount)}"
    :lost => "Was {money.plain(was.amount)} at {chance_of(change.was)}"
    :resized =>
      "{money.plain(was.amount)} → {money.plain(now.amount)}, at {change.now.odds.at(now.stage)}%"
    :reassigned => "{was.owner} → {now.owner}"
    :postponed | :pulled_in => {
      effect = if was.quarter() == now.quarter() { "still in" } else { "into" }
      dates = [was, now].map(deal => locale.date(deal.closes, :month_and_day))
      "{dates.join(" → ")}, {effect} {now.quarter().label()}"
    }
    :advanced | :moved_back | :won | :reopened | :odds_changed =>
      "{chance_of(change.was)} → {chance_of(change.now)}"
  }
}

fn chance_of(version: Version) -> Text {
  "{version.deal.stage.label} {version.odds.at(version.deal.stage)}%"
}

pub fn quota_change(line: Line) -> Text {
  if line.old_quota == line.new_quota {
    return line.new_quota.map(cents => "{money.plain(cents)} (unchanged)") else "None"
  }

  [line.old_quota, line.new_quota]
    .map(quota => quota.map(cents => money.plain(cents)) else "None")
    .join(" → ")
}

// The whole account as plain text, to paste into a message.
pub fn report(
  bridge: Bridge,
  gaps: GapBridge?,
  scope: Scope,
  from: Str,
  to: Str,
  slipping: [Trail],
) -> Text {
  var lines: List<Text> = ["{headline(bridge, scope)}.", "", "{from}: {money.exact(bridge.start)}"]
  for leg in bridge.legs {
    if not leg.changes.is_empty() { lines.push("{leg.reason.label}: {money.signed(leg.cents)}") }
    for change in leg.changes {
      lines.push("  {change.now.deal.name}: {money.signed(change.cents)} ({what_happened(change)})")
    }
  }

  lines.push("{to}: {money.exact(bridge.end)}")
  if gaps is some(known) { lines.append(against_quota(known, from, to)) }
  if not slipping.is_empty() { lines.push("") }
  for trail in slipping {
    due = locale.date(trail.deal.closes)
    lines.push("{trail.deal.name} has slipped {trail.slips()} times, and is now due {due}.")
  }

  lines.join("\n")
}

fn against_quota(gaps: GapBridge, from: Str, to: Str) -> List<Text> {
  var lines: List<Text> = ["", "Against quota", "{from}: {gap.text(gaps.start)}"]
  for line in gaps.lines {
    forecast = money.signed(line.forecast_change)
    quota = quota_change(line).lower_ascii()
    effect = line.effect.map(cents => ", effect {money.signed(cents)}") else ""
    lines.push("  {line.owner}: forecast {forecast}, quota {quota}{effect}")
  }

  lines + ["{to}: {gap.text(gaps.end)}"]
}
