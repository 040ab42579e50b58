import sim

expect rounded(287.34999999999997) == 287.35
expect rounded(1.23456e-5) == 0.000012346
expect rounded(5e-324) == 0
expect rounded(1e9) == 1_000_000_000 and rounded(-1e9) == -1_000_000_000

test "rounding keeps readings in order" (a: Reading, b: Reading) {
  expect if a <= b { rounded(a) <= rounded(b) } else { rounded(a) >= rounded(b) }
}

test "a series that's empty, uneven, or has a gap or a fill value is refused" {
  text = each(
    `{"dates":[],"values":[]}`,
    `{"dates":["1990-01-01"],"values":[1,2]}`,
    `{"dates":["1990-01-01"],"values":[null]}`,
    `{"dates":["1990-01-01"],"values":[1e20]}`,
    `{"dates":["1990-01-32"],"values":[1]}`,
  )
  expect json.decode<Series>(text) fails json.Error { .. }
}

fn decoded(values: [F64]) -> Series? {
  dates: List<Text> = values.map(_ => "1990-01-01")
  json.try_decode<Series>(json.object().put("dates", dates).put("values", values).finish())
}

fn largest_magnitude(values: [F64]) -> F64 {
  var largest = 0.0
  for value in values { largest = max(largest, value.abs()) }
  largest
}

type Digits = Int where -999 <= it <= 999
type Power = Int where -14 <= it <= 0
type Numbers = List<(Digits, Power)> where it.size >= 1

test "a series is kept to three digits of its largest value, or else refused" (numbers: Numbers) {
  for unit in [0, -3, -6, -9, -300] {
    values = numbers.map(((digits, power)) => {
      "{digits}e{power + unit}".to_float() else panic("a float")
    })

    largest = largest_magnitude(values)
    if decoded(values) is some(series) {
      for at, kept in series.amounts() { expect (F64(kept) - values[at]).abs() <= largest / 1_000 }
    }

    expect (decoded(values) is none) == (0 < largest < 0.000001)
  }
}

test "a series is refused just where it has -9999, however that's written" (numbers: Numbers) {
  fills = ["-9999", "-9999.000", "-9.999e3", "-99990E-1"]
  others = ["9999", "-999", "-99999", "-9999.5", "-9999.0000000001", "-9998.9999999999"]
  at = Sim.below(numbers.size)
  for marker in fills[..] + others[..] {
    var values = numbers.map(((digits, power)) => "{digits}e{power}")
    values[at] = marker
    dates = values.map(_ => `"1990-01-01"`)
    text = "\{\"dates\":[{dates.join(",")}],\"values\":[{values.join(",")}]}"
    if fills.has(marker) {
      expect json.decode<Series>(text) fails e and e.path == "values[{at}]"
    } else {
      expect json.decode<Series>(text).values.size == numbers.size
    }
  }
}
