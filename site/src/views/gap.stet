// How the page writes a forecast's gap to quota.
import ../rules/deal { Cents }
import ./money

pub const no_quota = "No quota"

pub fn text(gap: Cents?) -> Text {
  cents = gap else return no_quota
  if cents == 0 { return "On quota" }
  "{money.exact(cents.abs())} {if cents < 0 { "short" } else { "over" }}"
}

pub view Gap(cents: Cents?) {
  live tone: Literal = match cents {
    none => "muted"
    some(gap) if gap < 0 => "danger"
    else => "success"
  }

  <span class="gap {@tone}">{text(cents)}</span>
}
