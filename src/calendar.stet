// Dates and years as climate models have them.
import json { Json }
import sql { Row }
import time

pub type Year = Int where 0 <= it <= 9_999
pub type Month = Int where 1 <= it <= 12

pub const months: List<Month> = [1, 2, 3, 4, 5, 6, 7, 8, 9, 10, 11, 12]

// It includes both ends.
pub data Years { first: Year, last: Year } where first <= last, "can't end before it begins"
pub Years is Json

pub Years is Row {
  first as "first_year"
  last as "last_year"
}

pub fn Years.has(self, day: Day) -> Bool { @first <= day.year <= @last }

// Many models have twelve months of 30 days, so February may have 30 in any year.
// A push has millions of these, so they're kept in four bytes and not as text.
pub type Day { year: u16, month: u8, day: u8 } where 1 <= month <= 12

pub Day is Shown {
  fn text(self) -> Text {
    "{Int(@year).zero_pad(4)}-{Int(@month).zero_pad(2)}-{Int(@day).zero_pad(2)}"
  }
}

pub Day is FromText {
  misfit = "must be a date such as 2050-01-31"

  fn read(text: Str) -> Day? {
    if text.size != 10 { return none }
    is_late_february = text.ends_with("-02-29") or text.ends_with("-02-30")
    date = try time.Date.read(if is_late_february { "{text.first_bytes(8)}28" } else { text })
    day = if is_late_february { try text.last_bytes(2).to_int() } else { Int(date.day) }
    Day { year: u16(date.year), month: u8(date.month), day: u8(day) }
  }
}

pub fn month_of(day: Day) -> Month { day.month }
