// Keeps the tab from being closed on work that isn't stored yet.
import browser

// Has the browser ask before the tab is closed or reloaded. It never returns, so await it in a task
// that runs while there's something to lose. Unlike router.ask_before_leaving, it leaves the person
// free to change screens.
pub fn ask_first() {
  window.on_beforeunload(event => event.prevent_default())
  await until false
}
