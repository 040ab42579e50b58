fn day(text: Str) -> Day { Day.read(text) else panic("it's a date") }

expect day("2050-01-31").year == 2050 and day("0850-12-31").year == 850
expect day("2051-02-29").year == 2051 and day("2051-02-30").year == 2051
expect month_of(day("2050-01-31")) == 1 and month_of(day("2051-02-30")) == 2
expect month_of(day("0850-12-01")) == 12

test "a date that no calendar has is refused" {
  text = each("", "2050-02-31", "2050-04-31", "2050-13-01", "2050-1-1", "20x0-02-30", "éé-02-30")
  expect Day.read(text) is none
}

// These are all the texts that differ in one character from some dates.
test "a date is saved just as it was sent" {
  date = each("0000-01-01", "0850-12-31", "2051-02-28", "2051-02-30", "9999-10-10")
  expect Day.read(date) is not none
  for at in 0..10 {
    for byte in u8(0)..128 {
      text = "{date[..at]}{Char(byte)}{date[at + 1..]}"
      if Day.read(text) is some(read) { expect "{read}" == text }
    }
  }
}

test "years include both of their ends" {
  years = Years { first: 1981, last: 2010 }
  expect years.has(day("1981-01-01")) and years.has(day("2010-12-31"))
  expect not years.has(day("1980-12-31")) and not years.has(day("2011-01-01"))
}
