// Calendar quarters, which are the periods that a forecast is made for.
import json { Json }
import time { Date }

pub data Quarter { year: time.Year, number: Int where 1 <= it <= 4 }
pub Quarter is Ordered
pub Quarter is Json

pub fn Quarter.of(day: Date) -> Quarter {
  claim result.year == day.year
  claim 3 * result.number - 2 <= day.month <= 3 * result.number

  Quarter { year: day.year, number: (day.month + 2) / 3 }
}

// The quarter that's `count` later, or earlier if that's negative. It's none outside the calendar.
pub fn Quarter.plus(self, count: Int) -> Quarter? {
  spec wanted = 4 * @year + @number + count
  claim (result is none) == (wanted < 1 or wanted > 40_000)
  claim if result is some(found) { 4 * found.year + found.number == wanted }

  index = 4 * @year + @number - 1 + count
  Quarter { year: try time.Year.of(index.floor_div(4)), number: index.floor_mod(4) + 1 }
}

pub fn Quarter.label(self) -> Text { "Q{@number} {@year}" }

pub fn Quarter.last_day(self) -> Date {
  time.YearMonth { year: @year, month: 3 * @number }.last_day()
}
