import random

fn in_month(month: Month, values: [Value]) -> List<Sample> {
  values.map(value => Sample { month, value })
}

fn Fit.correct_all(self, samples: [Sample]) -> List<Amount> {
  samples.map(sample => @correct(sample) else panic("its season has a mapping"))
}

test "each season has its own number of quantiles, ties and ends, in any order" (seed: u64) {
  days = List.filled_by(200, day => Value(Amount(day)))
  var training = in_month(1, days + [200]) + in_month(7, [0, 0, 0, 5])
  var observed = in_month(1, days + [1000]) + in_month(7, [1, 2, 3, 4])
  var rng = random.new(seed)
  rng.shuffle(edit training)
  rng.shuffle(edit observed)

  fitted = fit(calendar.months.map(month => Season([month])), training, observed)
  expect fitted.correct_all(in_month(1, [199, 199.5]) + in_month(7, [0, 6]))
    == [199, 599.5, 1.99, 5]
  expect fitted.seasons.map(season => season.mapping?.quantiles.size else 0)
    == [201, 0, 0, 0, 0, 0, 101, 0, 0, 0, 0, 0]
}

test "a season's months share their samples, and a season needs both kinds" {
  quarters: Seasons = [[1, 2, 12], [3, 4, 5], [6, 7, 8], [9, 10, 11]]
  training = in_month(12, [4]) + in_month(2, [14]) + in_month(4, [100])
  observed = in_month(1, [0]) + in_month(12, [10]) + in_month(7, [-1, 0, 0])
  fitted = fit(quarters, training, observed)
  expect fitted.correct_all(in_month(2, [9]) + in_month(12, [15])) == [5, 11]

  future = in_month(11, [1]) + in_month(7, [1, 2]) + in_month(1, [1]) + in_month(4, [1])
  expect fitted.uncovered_months(future) == [4, 7, 11]
}
