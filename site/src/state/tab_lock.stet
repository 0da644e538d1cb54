// A lock that one of the browser's tabs has at a time. The browser frees it if that tab closes.
import browser

var is_held = false

pub fn acquire() {
  request()
  await until @is_held
}

pub fn release() { @is_held = false }

// A browser only has locks for a page on https or localhost. Elsewhere, this goes ahead without.
action request() {
  queue if running

  if not window.is_secure_context { return await hold() }
  _ = await navigator.locks.request("quartermaster", _ => await hold()) catch _ { await hold() }
}

fn hold() {
  @is_held = true
  await until not @is_held
}
