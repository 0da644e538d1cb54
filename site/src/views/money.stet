// How the page writes money.
import locale
import ../rules/deal { Cents, Dollars }

pub const how_to_write = "Write the amount as 12500, 12,500.50 or 12.5k."

// Every weighted figure is written to the cent, so that what's on the screen adds up.
pub fn exact(cents: Cents) -> Text { locale.money(Dollars.units(cents), "USD") }

// A deal's amount, which leaves out ".00".
pub fn plain(cents: Cents) -> Text {
  if cents % 100 == 0 { locale.money(cents / 100, "USD", decimals: 0) } else { exact(cents) }
}

// An amount for a field, in a form that reads back whatever the person's language.
pub fn to_edit(cents: Cents) -> Text { "{Dollars.units(cents)}".replace(".00", "") }

pub fn signed(cents: Cents) -> Text {
  sign = if cents > 0 { "+" } else if cents < 0 { "−" } else { "" }
  "{sign}{exact(cents.abs())}"
}

pub view Signed(cents: Cents) {
  <span class="signed" class.success={cents > 0} class.danger={cents < 0}>{signed(cents)}</span>
}
