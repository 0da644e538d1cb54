// Calendar quarters, which are the periods that a forecast is made for.
import time { Date }

pub data Quarter { year: time.Year, number: Int where 1 <= it <= 4 }
pub Quarter is Ordered

pub fn Quarter.of(day: Date) -> Quarter {
  claim result.year == day.year
  claim 3 * result.number - 2 <= day.month <= 3 * result.number

  Quarter { year: day.year, number: (day.month + 2) / 3 }
}

pub fn Quarter.label(self) -> Text { "Q{@number} {@year}" }

pub fn Quarter.last_day(self) -> Date {
  time.YearMonth { year: @year, month: 3 * @number }.last_day()
}
