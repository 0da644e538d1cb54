// Which screen is showing. It's in the address's query, so Back works, and the page can be served
// from any folder of any host.
import router

pub table Screen | label: Str {
  board          | "Board"
  forecast       | "Forecast"
  quotas         | "Quotas"
  changes        | "Changes"
  reviews        | "Reviews"
}

pub live current = Screen.from_name(router.query("screen") else "") else Screen.board

pub fn Screen.address(self) -> Href { "?screen={@name}" }
