// Today's date where the person is. It keeps up with the clock, since a board is often left open.
import locale
import time { Date }

pub var today = day_of(Clock.now())

pub fn day_of(moment: Moment) -> Date { locale.local_date(moment) else time.date(moment) }

task keep_up {
  loop {
    await sleep(10m)
    @today = day_of(Clock.now())
  }
}
