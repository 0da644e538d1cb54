// A lock that one of the browser's tabs has at a time. The browser frees it if that tab closes.
import browser

// Which lock to ask the browser for. It's a port so that a test can have none, or one that's
// refused.
pub port LockChoice {
  name() -> Text?
}

pub data BrowserLockChoice {}

pub BrowserLockChoice is LockChoice {
  // A browser only has locks for a page on https or localhost.
  fn name(self) -> Text? {
    if window.is_secure_context { "quartermaster" } else { none }
  }
}

var is_held = false

pub fn acquire() {
  request()
  await until @is_held
}

pub fn release() { @is_held = false }

// Where the browser gives no lock, this goes ahead without.
action request() {
  queue if running

  name = LockChoice.name() else return await hold()
  _ = await navigator.locks.request(name, _ => await hold()) catch _ { await hold() }
}

fn hold() {
  @is_held = true
  await until not @is_held
}
