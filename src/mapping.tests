fn mapping_of(pairs: [(Value, Value)]) -> Mapping {
  Mapping { quantiles: pairs.map(((model, observed)) => Quantile { model, observed }) }
}

test "a value between two quantiles is interpolated, and rounded down" {
  mapping = mapping_of([(0, 10), (3, 11), (5, 21)])
  expect mapping.correct(2) == 10.666666666
  expect mapping.correct(3) == 11
  expect mapping.correct(4.5) == 18.5
}

test "a value beyond an end gets that end's offset, even if the end is tied" {
  mapping = mapping_of([(0, 1), (0, 2), (0, 3), (9, 5), (9, 6), (9, 7)])
  expect mapping.correct(-0.25) == 0.75
  expect mapping.correct(100) == 98
}

test "a tie gets the middle quantile, or the lower of the two in the middle" {
  mapping = mapping_of([(0, 1), (0, 2), (0, 9), (5, 10), (5, 20), (5, 30), (5, 40)])
  expect mapping.correct(0) == 2
  expect mapping.correct(5) == 20
}

test "the largest offset fits on the largest value" {
  expect mapping_of([(-1_000_000_000, 1_000_000_000)]).correct(1_000_000_000) == 3_000_000_000
  expect mapping_of([(1_000_000_000, -1_000_000_000)]).correct(-1_000_000_000) == -3_000_000_000
}
