// Today's date where the person is. It keeps up with the clock, since a board is often left open.
import locale
import time { Date }

// This can be ten minutes behind, so a date that's to be saved comes from `read_clock`.
pub var today = read_clock()

pub fn read_clock() -> Date {
  now = Clock.now()
  locale.local_date(now) else time.date(now)
}

task keep_up {
  loop {
    await sleep(10m)
    @today = read_clock()
  }
}
