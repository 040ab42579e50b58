// Dates and years as climate models have them.
import json { Json }
import sql { Row }
import time

pub type Year = Int where 0 <= it <= 9_999
pub type Month = Int where 1 <= it <= 12

pub const months: List<Month> = [1, 2, 3, 4, 5, 6, 7, 8, 9, 10, 11, 12]

// It includes both ends.
pub data Years { first: Year, last: Year } where first <= last, "can't end before it begins"
pub Years is Json

pub Years is Row {
  first as "first_year"
  last as "last_year"
}

pub fn Years.has(self, day: Day) -> Bool {
  @first <= (year_of(day) else panic("a Day has a year")) <= @last
}

// Many models have twelve months of 30 days, so February may have 30 in any year.
pub type Day = Text where year_of(it) is not none, "must be a date such as 2050-01-31"

pub fn month_of(day: Day) -> Month { day[5..7].to_int() else panic("a Day has a month") }

// Returns none unless the text is a Day.
fn year_of(text: Str) -> Int? {
  if text.size != 10 { return none }
  is_late_february = text.ends_with("-02-29") or text.ends_with("-02-30")
  date = try time.Date.read(if is_late_february { "{text.first_bytes(8)}28" } else { text })
  date.year
}
