expect year_of("2050-01-31") == 2050 and year_of("0850-12-31") == 850
expect year_of("2051-02-29") == 2051 and year_of("2051-02-30") == 2051
expect month_of("2050-01-31") == 1 and month_of("2051-02-30") == 2 and month_of("0850-12-01") == 12

test "a date that no calendar has is refused" {
  text = each("", "2050-02-31", "2050-04-31", "2050-13-01", "2050-1-1", "20x0-02-30", "éé-02-30")
  expect year_of(text) is none
}

test "years include both of their ends" {
  years = Years { first: 1981, last: 2010 }
  expect years.has("1981-01-01") and years.has("2010-12-31")
  expect not years.has("1980-12-31") and not years.has("2011-01-01")
}
