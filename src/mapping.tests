import random

fn mapping_of(pairs: [(Value, Value)]) -> Mapping {
  Mapping { quantiles: pairs.map(((model, observed)) => Quantile { model, observed }) }
}

test "a value between two quantiles is interpolated, and rounded down" {
  mapping = mapping_of([(0, 10), (3, 11), (5, 21)])
  expect mapping.correct(2) == 10.666666666
  expect mapping.correct(3) == 11
  expect mapping.correct(4.5) == 18.5
}

test "a value beyond an end gets that end's offset, even if the end is tied" {
  mapping = mapping_of([(0, 1), (0, 2), (0, 3), (9, 5), (9, 6), (9, 7)])
  expect mapping.correct(-0.25) == 0.75
  expect mapping.correct(100) == 98
}

test "a tie gets the middle quantile, or the lower of the two in the middle" {
  mapping = mapping_of([(0, 1), (0, 2), (0, 9), (5, 10), (5, 20), (5, 30), (5, 40)])
  expect mapping.correct(0) == 2
  expect mapping.correct(5) == 20
}

test "the largest offset fits on the largest value" {
  expect mapping_of([(-1_000_000_000, 1_000_000_000)]).correct(1_000_000_000) == 3_000_000_000
  expect mapping_of([(1_000_000_000, -1_000_000_000)]).correct(-1_000_000_000) == -3_000_000_000
}

test "a quantile lies between the two nearest ranks" {
  quantiles = fit([4, 1, 2, 3], [10, 0]).quantiles
  expect quantiles[25] == Quantile { model: 1.75, observed: 2.5 }
  expect quantiles[50] == Quantile { model: 2.5, observed: 5 }
}

test "a model's dry days stay dry if about as many were observed" {
  mapping = fit([0, 0, 0, 2, 8], [0, 0, 1, 3, 12])
  expect mapping.correct(0) == 0
  expect mapping.correct(2) == 3
  expect mapping.correct(10) == 14
}

test "a model that never varies gets the observed median, and each end's offset" {
  mapping = fit([5], [1, 2, 9])
  expect mapping.correct(5) == 2
  expect mapping.correct(4) == 0
  expect mapping.correct(6) == 10
}

// The whole numbers from `first` to `last`.
fn counting(first: Int, last: Int) -> List<Value> {
  List.filled_by(last - first + 1, at => Amount(first + at))
}

fn Mapping.correct_all(self, values: [Value]) -> List<Amount> {
  values.map(value => @correct(value))
}

test "one storm doesn't inflate the heavy days below it" {
  mapping = fit(counting(0, 200), counting(0, 199) + [1000])
  expect mapping.correct_all([198, 198.5, 199, 199.5, 200, 201])
    == [198, 198.5, 199, 599.5, 1000, 1001]
  expect mapping.quantiles.size == 201
}

test "a few observations are spread over a quantile for each training value" {
  mapping = fit(counting(0, 300), [0, 1, 100])
  expect mapping.correct_all([-1, 1, 150, 151, 299, 301]) == [-1, 0.006666666, 1, 1.66, 99.34, 101]
  expect mapping.quantiles.size == 301
}

test "a hundred dry days get the lower middle of their quantiles, in any order" (seed: u64) {
  var training = List.filled(100, Value(0)) + counting(1, 102), observations = counting(1, 202)
  var rng = random.new(seed)
  rng.shuffle(edit training)
  rng.shuffle(edit observations)
  expect fit(training, observations).correct_all([-1, 0, 0.5, 102]) == [0, 50, 100.5, 202]
}

test "a short training series has 101 quantiles" {
  mapping = fit([0, 0, 0, 5], [1, 2, 3, 4])
  expect mapping.correct_all([0, 6]) == [1.99, 5] and mapping.quantiles.size == 101
  expect [100, 101, 102].map(last => fit(counting(1, last), [1]).quantiles.size) == [101, 101, 102]
}

// Generated lists are short, so these are drawn from a seed.
test "correcting the training values gives back the observations" (extra: u8, seed: u64) {
  var rng = random.new(seed), training = List<Value>(), observations = List<Value>()
  for at in 0..101 + Int(extra) {
    training.push(Amount(at) + Amount.units(rng.below(1_000_000_000)))
    observations.push(Amount.units(rng.below(1_000).pow(5)))  // Mostly light, with a long tail.
  }

  rng.shuffle(edit training)
  corrected = fit(training, observations).correct_all(training.sorted())
  expect corrected == observations.sorted().map(value => Amount(value))
}

type Reading = Int where -5 <= it <= 5  // Few enough that ties are common.
type Readings = List<Reading> where it.size >= 1

fn plain_quantiles(readings: [Reading], count: Int) -> List<F64> {
  sorted = readings.sorted()
  List.filled_by(count, at => {
    position = F64((sorted.size - 1) * at) / F64(count - 1)
    low = F64(sorted[position.floor().to_int() else panic("it's a rank")])
    high = F64(sorted[position.ceil().to_int() else panic("it's a rank")])
    low + (high - low) * (position - position.floor())
  })
}

// The rules as README.md words them, in floats.
fn plain_correction(training: [Reading], observations: [Reading], value: F64) -> F64 {
  count = if training.size < 101 { 101 } else { training.size }
  (model, observed) = (plain_quantiles(training, count), plain_quantiles(observations, count))
  tied = List.filled_by(count, at => at).filter(at => (model[at] - value).abs() < 1e-9)
  if not tied.is_empty() { return observed[tied[(tied.size - 1) / 2]] }
  if value < model[0] { return value + observed[0] - model[0] }
  if value > model[count - 1] { return value + observed[count - 1] - model[count - 1] }

  above = model.count(each => each < value)
  slope = (observed[above] - observed[above - 1]) / (model[above] - model[above - 1])
  observed[above - 1] + slope * (value - model[above - 1])
}

fn expect_plain_answers(training: Readings, observations: Readings) {
  mapping = fit(training.map(each => Amount(each)), observations.map(each => Amount(each)))
  for quarters in -24..=24 {
    expected = plain_correction(training, observations, F64(quarters) / 4)
    expect (F64(mapping.correct(Amount.units(quarters * 250_000_000))) - expected).abs() < 2e-9
  }
}

test "fitting and correcting match a plain version" (training: Readings, observations: Readings) {
  expect_plain_answers(training, observations)
}

test "so do long training series" (first: [Reading; 100], rest: Readings, observations: Readings) {
  expect_plain_answers(rest + first, observations)
}
