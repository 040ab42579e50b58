// Dated values, as clients upload them.
import error
import json { Json }
import server/http
import ./calendar { Day, Years }
import ./mapping { Amount, Samples, Value }
import ./turns

// For the routes that take series, which are the only ones that accept an upload key.
pub const upload_options = http.Options {
  ..turns.options,
  caller_kinds: ["_", "scoped"],
  max_body: 32 << 20,
  cpu: 10s,
  memory: 512 << 20,
}

const name_letters = ascii_set_where(c => c is 'a'..='z' | 'A'..='Z' | '0'..='9' | '_' | '-')

pub type Variable = Text
  where 1 <= it.size <= 100 and it.skip(0, name_letters) == it.size,
    "must be 1 to 100 letters, digits, underscores or hyphens"

// Scripts send floats, with more digits than an Amount has.
type Reading = F64
  where -1e9 <= it <= 1e9, it != -9999, "is the fill value -9999, so leave missing days out"

// This is over 500 years of daily values.
type Readings = List<Reading>
  where 1 <= it.size <= 200_000,
    not is_too_small(it), "are all too near zero to keep, so use a unit that gives larger numbers"

// Whether rounding to nine places would leave little or nothing of these.
fn is_too_small(readings: [Reading]) -> Bool {
  readings.all(reading => reading.abs() < 0.000001) and readings.any(reading => reading != 0)
}

pub data Series { dates: List<Day>, values: Readings }
  where dates.size == values.size, "must have as many dates as values"

pub Series is Json

// Fails with 400 if a date is outside `years`. `field` is where the request has these dates.
pub fn check_within(dates: [Day], years: Years, field: error.Sentence) {
  if dates.find_where(day => not years.has(day)) is some(at) {
    fail error.bad_request("{field}[{at}] must be in the years {years.first} to {years.last}")
  }
}

pub fn Series.amounts(self) -> Samples { @values.map(rounded) }

fn rounded(reading: Reading) -> Value {
  Amount.from_float(reading, :half_even) else panic("an Amount holds any Reading")
}
