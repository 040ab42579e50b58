fn mean_of(values: [Value]) -> Amount? { mean(values, value => value) }

expect mean_of([]) is none
expect mean_of([1, 1, 0]) == 0.666666666 and mean_of([-1, 0, 0]) == -0.333333334

test "the largest corrected values have a mean, however many there are" {
  sign: Int = each(-1, 1)
  far: Value = Amount(sign * 1_000_000_000)
  (training, observed) = ([Sample { month: 5, value: -far }], [Sample { month: 5, value: far }])
  fit = seasonal.fit([calendar.months], training, observed)
  future = List.filled(200_000, Sample { month: 5, value: far })
  expect means_for(5, fit, observed, training, future).future_corrected
    == Amount(sign * 3_000_000_000)
}
