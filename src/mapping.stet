// Quantile mapping. Values are exact decimals, so an offset is added with no rounding.

pub type Amount = Decimal(9)

// What a model or an instrument can give. The range leaves room to add any offset.
pub type Value = Amount where -1_000_000_000 <= it <= 1_000_000_000

// The model's value and the observed one at the same probability.
pub data Quantile { model: Value, observed: Value }

pub fn Quantile.offset(self) -> Amount { @observed - @model }

// Its quantiles go from the training minimum to the training maximum.
pub type Mapping { pub readonly quantiles: List<Quantile> }
  claim @quantiles.size >= 1
  claim every later in 0..@quantiles.size {
    every earlier in 0..later {
      @quantiles[earlier].model <= @quantiles[later].model
        and @quantiles[earlier].observed <= @quantiles[later].observed
    }
  }

// Between two quantiles this interpolates, and beyond an end it adds that end's offset. A value
// that equals several quantiles gets the middle one, or the lower of the two in the middle.
pub fn Mapping.correct(self, value: Value) -> Amount {
  spec lowest = @quantiles[0]
  spec highest = @quantiles[@quantiles.size - 1]
  claim never panics
  claim if value < lowest.model { result - value == lowest.observed - lowest.model }
  claim if value > highest.model { result - value == highest.observed - highest.model }

  // Inside the training range, it never gives an extreme that wasn't observed.
  claim if lowest.model <= value <= highest.model { lowest.observed <= result <= highest.observed }

  // In the list, the quantiles that equal the value come straight after the lower ones.
  spec lower = @quantiles.count(quantile => quantile.model < value)
  spec tied = @quantiles.count(quantile => quantile.model == value)
  claim if tied > 0 { result == @quantiles[lower + (tied - 1) / 2].observed }

  claim every at in 1..@quantiles.size {
    if @quantiles[at - 1].model < value < @quantiles[at].model {
      is_on_line(value, result, @quantiles[at - 1], @quantiles[at])
    }
  }

  // The quantiles from `first_tied` up to `first_above` equal the value.
  first_tied = @quantiles.partition_point(quantile => quantile.model < value)
  first_above = @quantiles.partition_point(quantile => quantile.model <= value)

  if first_above == 0 { return value + @quantiles[0].offset() }
  if first_tied == @quantiles.size { return value + @quantiles[first_tied - 1].offset() }
  if first_tied < first_above {
    return @quantiles[(first_tied + first_above - 1) / 2].observed
  }

  (below, above) = (@quantiles[first_above - 1], @quantiles[first_above])
  part = (value - below.model).units
  interpolate(below.observed, above.observed, part, whole: (above.model - below.model).units)
}

// Whether `corrected` is the height at `value` of the line through two quantiles, rounded down.
spec fn is_on_line(value: Value, corrected: Amount, below: Quantile, above: Quantile) -> Bool {
  width = above.model.units - below.model.units
  height = above.observed.units - below.observed.units
  rise = corrected.units - below.observed.units
  rise * width <= height * (value.units - below.model.units) < (rise + 1) * width
}

// Returns the value that is `part / whole` of the way from `low` to `high`, rounded down.
fn interpolate(low: Value, high: Value, part: Int, whole: Int) -> Value {
  require low <= high, 0 <= part < whole
  claim low <= result <= high
  claim result.units == low.units + (high.units - low.units) * part / whole

  low + Amount.units((high - low).units.mul_div(part, whole, :floor) else never)
}

pub proof fn never_decreases(mapping: Mapping, smaller: Value, larger: Value) {
  require smaller <= larger
  claim mapping.correct(smaller) <= mapping.correct(larger)
}

// ## Fitting

pub type Samples = List<Value> where it.size >= 1

// Pairs the percentiles of the two, from 0 to 100. They needn't have the same number of samples.
pub fn fit(training: Samples, observations: Samples) -> Mapping {
  spec lowest = result.quantiles[0]
  spec highest = result.quantiles[result.quantiles.size - 1]
  claim is_minimum(lowest.model, training) and is_minimum(lowest.observed, observations)
  claim is_maximum(highest.model, training) and is_maximum(highest.observed, observations)
  claim result.quantiles.size == 101
  claim every percent, quantile in result.quantiles {
    is_percentile(quantile.model, training, percent)
      and is_percentile(quantile.observed, observations, percent)
  }

  (model, observed) = (percentiles(training), percentiles(observations))
  Mapping {
    quantiles: List.filled_by(101, at => Quantile { model: model[at], observed: observed[at] }),
  }
}

fn percentiles(samples: Samples) -> List<Value> {
  claim result.size == 101 and result.is_sorted()
  claim is_minimum(result[0], samples) and is_maximum(result[100], samples)
  claim every percent, value in result { is_percentile(value, samples, percent) }

  sorted = samples.sorted()
  prove every percent in 1..101 {
    percentile(sorted, percent - 1) <= percentile(sorted, percent)
  } by {
    percentile_never_decreases(sorted, percent - 1, percent)
  }

  List.filled_by(101, percent => percentile(sorted, percent))
}

spec fn is_minimum(value: Value, samples: [Value]) -> Bool {
  samples.has(value) and every sample in samples { value <= sample }
}

spec fn is_maximum(value: Value, samples: [Value]) -> Bool {
  samples.has(value) and every sample in samples { sample <= value }
}

// Whether `value` is the mean of the two ranks nearest to this percent, each weighted by how near
// it is, and rounded down.
spec fn is_percentile(value: Value, samples: Samples, percent: Int) -> Bool {
  ranked = samples.sorted()
  position = (ranked.size - 1) * percent
  (low, high) = (ranked[position / 100], ranked[(position + 99) / 100])
  weight = position % 100
  value.units * 100 <= low.units * (100 - weight) + high.units * weight < (value.units + 1) * 100
}

// Interpolates between the two nearest ranks, as NumPy and R do by default.
fn percentile(sorted: [Value], percent: Int) -> Value {
  proved require sorted.size >= 1, sorted.is_sorted(), 0 <= percent <= 100

  position = (sorted.size - 1) * percent
  (rank, hundredths) = (position / 100, position % 100)
  if hundredths == 0 { return sorted[rank] }
  interpolate(sorted[rank], sorted[rank + 1], hundredths, whole: 100)
}

proof fn percentile_never_decreases(sorted: [Value], lower: Int, higher: Int) {
  require 1 <= sorted.size <= 1 << 48, sorted.is_sorted(), 0 <= lower <= higher <= 100
  claim percentile(sorted, lower) <= percentile(sorted, higher)

  (early, late) = ((sorted.size - 1) * lower, (sorted.size - 1) * higher)
  prove 0 <= early <= late <= (sorted.size - 1) * 100
  if early / 100 < late / 100 {
    prove percentile(sorted, lower) <= sorted[early / 100 + 1]
    prove sorted[early / 100 + 1] <= sorted[late / 100]
    prove sorted[late / 100] <= percentile(sorted, higher)
  } else {
    prove early / 100 == late / 100 and early % 100 <= late % 100
  }
}

pub proof fn order_is_ignored(
  training: Samples,
  observations: Samples,
  shuffled_training: Samples,
  shuffled_observations: Samples,
  value: Value,
) {
  require is_permutation(training, shuffled_training)
  require is_permutation(observations, shuffled_observations)
  claim fit(training, observations).correct(value)
    == fit(shuffled_training, shuffled_observations).correct(value)

  // A fit only sees the percentiles of each side.
  same_percentiles(training, shuffled_training)
  same_percentiles(observations, shuffled_observations)  // as for the training samples
}

proof fn same_percentiles(samples: Samples, shuffled: Samples) {
  require is_permutation(samples, shuffled)
  claim percentiles(samples) == percentiles(shuffled)

  prove samples.sorted() == shuffled.sorted()
}

// Correcting the training values gives back what was observed, rank for rank. So no extreme is
// inflated, and none is lost.
pub proof fn observations_come_back(training: Samples, observations: Samples, rank: Int) {
  require training.size > 100, observations.size == training.size, 0 <= rank < training.size
  require every at in 1..training.size { training.sorted()[at - 1] != training.sorted()[at] }

  claim fit(training, observations).correct(training.sorted()[rank]) == observations.sorted()[rank]
}

// If a model's samples are the observed ones plus a constant, just that is taken away from every
// value, whatever the ties. So a model with no bias is left as it is.
pub proof fn constant_bias_is_removed(
  training: Samples,
  observations: Samples,
  bias: Amount,
  value: Value,
) {
  require training.size == observations.size
  require every at in 0..training.size { training.sorted()[at] - observations.sorted()[at] == bias }

  claim value - fit(training, observations).correct(value) == bias

  mapping = fit(training, observations)
  constant_offset(mapping, bias, value)
}

proof fn constant_offset(mapping: Mapping, bias: Amount, value: Value) {
  require every quantile in mapping.quantiles { quantile.model - quantile.observed == bias }
  claim value - mapping.correct(value) == bias
}
