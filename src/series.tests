expect rounded(287.34999999999997) == 287.35
expect rounded(1.23456e-5) == 0.000012346
expect rounded(5e-324) == 0
expect rounded(1e9) == 1_000_000_000 and rounded(-1e9) == -1_000_000_000

test "rounding keeps readings in order" (a: Reading, b: Reading) {
  expect if a <= b { rounded(a) <= rounded(b) } else { rounded(a) >= rounded(b) }
}

test "a series that's empty, uneven, or has a gap or a fill value is refused" {
  text = each(
    `{"dates":[],"values":[]}`,
    `{"dates":["1990-01-01"],"values":[1,2]}`,
    `{"dates":["1990-01-01"],"values":[null]}`,
    `{"dates":["1990-01-01"],"values":[1e20]}`,
    `{"dates":["1990-01-32"],"values":[1]}`,
  )
  expect json.decode<Series>(text) fails json.Error { .. }
}
