// Quantile mapping. Values are exact decimals, so an offset is added with no rounding.

pub type Amount = Decimal(9)

// What a model or an instrument can give. The range leaves room to add any offset.
pub type Value = Amount where -1_000_000_000 <= it <= 1_000_000_000

// The model's value and the observed one at the same probability.
pub data Quantile { model: Value, observed: Value }

pub fn Quantile.offset(self) -> Amount { @observed - @model }

// Its quantiles go from the training minimum to the training maximum.
pub type Mapping { pub readonly quantiles: List<Quantile> }
  claim @quantiles.size >= 1
  claim every later in 0..@quantiles.size {
    every earlier in 0..later {
      @quantiles[earlier].model <= @quantiles[later].model
        and @quantiles[earlier].observed <= @quantiles[later].observed
    }
  }

// Between two quantiles this interpolates, and beyond an end it adds that end's offset. A value
// that equals several quantiles gets the middle one, or the lower of the two in the middle.
pub fn Mapping.correct(self, value: Value) -> Amount {
  spec lowest = @quantiles[0]
  spec highest = @quantiles[@quantiles.size - 1]
  claim never panics
  claim if value < lowest.model { result - value == lowest.observed - lowest.model }
  claim if value > highest.model { result - value == highest.observed - highest.model }

  // Inside the training range, it never gives an extreme that wasn't observed.
  claim if lowest.model <= value <= highest.model { lowest.observed <= result <= highest.observed }

  // In the list, the quantiles that equal the value come straight after the lower ones.
  spec lower = @quantiles.count(quantile => quantile.model < value)
  spec tied = @quantiles.count(quantile => quantile.model == value)
  claim if tied > 0 { result == @quantiles[lower + (tied - 1) / 2].observed }

  claim every at in 1..@quantiles.size {
    if @quantiles[at - 1].model < value < @quantiles[at].model {
      is_on_line(value, result, @quantiles[at - 1], @quantiles[at])
    }
  }

  // The quantiles from `first_tied` up to `first_above` equal the value.
  first_tied = @quantiles.partition_point(quantile => quantile.model < value)
  first_above = @quantiles.partition_point(quantile => quantile.model <= value)

  if first_above == 0 { return value + @quantiles[0].offset() }
  if first_tied == @quantiles.size { return value + @quantiles[first_tied - 1].offset() }
  if first_tied < first_above {
    return @quantiles[(first_tied + first_above - 1) / 2].observed
  }

  (below, above) = (@quantiles[first_above - 1], @quantiles[first_above])
  part = (value - below.model).units
  interpolate(below.observed, above.observed, part, whole: (above.model - below.model).units)
}

// Whether `corrected` is the height at `value` of the line through two quantiles, rounded down.
spec fn is_on_line(value: Value, corrected: Amount, below: Quantile, above: Quantile) -> Bool {
  width = above.model.units - below.model.units
  height = above.observed.units - below.observed.units
  rise = corrected.units - below.observed.units
  rise * width <= height * (value.units - below.model.units) < (rise + 1) * width
}

// Returns the value that is `part / whole` of the way from `low` to `high`, rounded down.
fn interpolate(low: Value, high: Value, part: Int, whole: Int) -> Value {
  require low <= high, 0 <= part < whole
  claim low <= result <= high
  claim result.units == low.units + (high.units - low.units) * part / whole

  low + Amount.units((high - low).units.mul_div(part, whole, :floor) else never)
}

pub proof fn never_decreases(mapping: Mapping, smaller: Value, larger: Value) {
  require smaller <= larger
  claim mapping.correct(smaller) <= mapping.correct(larger)
}

// ## Fitting

pub type Samples = List<Value> where it.size >= 1

// Pairs the quantiles of the two, at evenly spaced probabilities from 0 to 1. There's one for each
// training value, and at least 101. The two needn't have the same number of samples.
pub fn fit(training: Samples, observations: Samples) -> Mapping {
  spec lowest = result.quantiles[0]
  spec highest = result.quantiles[result.quantiles.size - 1]
  claim is_minimum(lowest.model, training) and is_minimum(lowest.observed, observations)
  claim is_maximum(highest.model, training) and is_maximum(highest.observed, observations)
  claim result.quantiles.size == max(training.size, 101)
  claim every at, quantile in result.quantiles {
    is_quantile(quantile.model, training, at, result.quantiles.size - 1)
      and is_quantile(quantile.observed, observations, at, result.quantiles.size - 1)
  }

  count = max(training.size, 101)
  (model, observed) = (quantiles_of(training, count), quantiles_of(observations, count))
  Mapping {
    quantiles: List.filled_by(count, at => Quantile { model: model[at], observed: observed[at] }),
  }
}

fn quantiles_of(samples: Samples, count: Size) -> List<Value> {
  proved require count >= 2
  claim result.size == count and result.is_sorted()
  claim is_minimum(result[0], samples) and is_maximum(result[count - 1], samples)
  claim every at, value in result { is_quantile(value, samples, at, count - 1) }

  (sorted, whole) = (samples.sorted(), count - 1)
  prove every at in 1..count {
    quantile_at(sorted, at - 1, whole) <= quantile_at(sorted, at, whole)
  } by {
    quantile_never_decreases(sorted, at - 1, at, whole)
  }

  List.filled_by(count, at => quantile_at(sorted, at, whole))
}

spec fn is_minimum(value: Value, samples: [Value]) -> Bool {
  samples.has(value) and every sample in samples { value <= sample }
}

spec fn is_maximum(value: Value, samples: [Value]) -> Bool {
  samples.has(value) and every sample in samples { sample <= value }
}

// Whether `value` is the mean of the two ranks nearest to the probability `part / whole`, each
// weighted by how near it is, and rounded down.
spec fn is_quantile(value: Value, samples: Samples, part: Int, whole: Int) -> Bool {
  require 0 <= part <= whole, whole >= 1

  ranked = samples.sorted()
  position = (ranked.size - 1) * part
  (low, high) = (ranked[position / whole], ranked[(position + whole - 1) / whole])
  weight = position % whole
  value.units * whole
    <= low.units * (whole - weight) + high.units * weight
    < (value.units + 1) * whole
}

// Returns the quantile at the probability `part / whole`. It interpolates between the two nearest
// ranks, as NumPy and R do by default.
fn quantile_at(sorted: [Value], part: Size, whole: Size) -> Value {
  proved require sorted.size >= 1, sorted.is_sorted(), part <= whole, whole >= 1

  position = i128(sorted.size - 1) * part
  (rank, beyond) = (Int(position / whole), Int(position % whole))
  if beyond == 0 { return sorted[rank] }
  interpolate(sorted[rank], sorted[rank + 1], beyond, whole)
}

proof fn quantile_never_decreases(sorted: [Value], lower: Size, higher: Size, whole: Size) {
  require 1 <= sorted.size <= 1 << 48, sorted.is_sorted(), lower <= higher <= whole, whole >= 1
  claim quantile_at(sorted, lower, whole) <= quantile_at(sorted, higher, whole)
}

pub proof fn order_is_ignored(
  training: Samples,
  observations: Samples,
  shuffled_training: Samples,
  shuffled_observations: Samples,
  value: Value,
) {
  require is_permutation(training, shuffled_training)
  require is_permutation(observations, shuffled_observations)
  claim fit(training, observations).correct(value)
    == fit(shuffled_training, shuffled_observations).correct(value)

  // A fit only sees the quantiles of each side.
  count = max(training.size, 101)
  same_quantiles(training, shuffled_training, count)
  same_quantiles(observations, shuffled_observations, count)  // as for the training samples
}

proof fn same_quantiles(samples: Samples, shuffled: Samples, count: Size) {
  require is_permutation(samples, shuffled), count >= 2
  claim quantiles_of(samples, count) == quantiles_of(shuffled, count)

  prove samples.sorted() == shuffled.sorted()
}

// Correcting the training values gives back what was observed, rank for rank. So no extreme is
// inflated, and none is lost.
pub proof fn observations_come_back(training: Samples, observations: Samples, rank: Int) {
  require training.size > 100, observations.size == training.size, 0 <= rank < training.size
  require every at in 1..training.size { training.sorted()[at - 1] != training.sorted()[at] }

  claim fit(training, observations).correct(training.sorted()[rank]) == observations.sorted()[rank]

  mapping = fit(training, observations)
  prove every at, quantile in mapping.quantiles {
    quantile.model == training.sorted()[at] and quantile.observed == observations.sorted()[at]
  } by {
    quantile_is_sample(quantile.model, training, at)
    quantile_is_sample(quantile.observed, observations, at)
  }

  untied_quantile(mapping, rank)
}

// With a quantile for each sample, nothing is interpolated.
proof fn quantile_is_sample(value: Value, samples: Samples, rank: Int) {
  require samples.size >= 2, 0 <= rank < samples.size
  require is_quantile(value, samples, rank, samples.size - 1)
  claim value == samples.sorted()[rank]
}

proof fn untied_quantile(mapping: Mapping, rank: Int) {
  require 0 <= rank < mapping.quantiles.size
  require every at in 1..mapping.quantiles.size {
    mapping.quantiles[at - 1].model != mapping.quantiles[at].model
  }

  claim mapping.correct(mapping.quantiles[rank].model) == mapping.quantiles[rank].observed
}

// If a model's samples are the observed ones plus a constant, just that is taken away from every
// value, whatever the ties. So a model with no bias is left as it is.
pub proof fn constant_bias_is_removed(
  training: Samples,
  observations: Samples,
  bias: Amount,
  value: Value,
) {
  require training.size == observations.size
  require every at in 0..training.size { training.sorted()[at] - observations.sorted()[at] == bias }

  claim value - fit(training, observations).correct(value) == bias

  mapping = fit(training, observations)
  prove every at, quantile in mapping.quantiles { quantile.model - quantile.observed == bias } by {
    quantiles_differ_by(bias, training, observations, quantile, at, mapping.quantiles.size - 1)
  }

  constant_offset(mapping, bias, value)
}

proof fn quantiles_differ_by(
  bias: Amount,
  training: Samples,
  observations: Samples,
  quantile: Quantile,
  part: Int,
  whole: Int,
) {
  require training.size == observations.size, 0 <= part <= whole, whole >= 1
  require every at in 0..training.size { training.sorted()[at] - observations.sorted()[at] == bias }
  require is_quantile(quantile.model, training, part, whole)
  require is_quantile(quantile.observed, observations, part, whole)
  claim quantile.model - quantile.observed == bias
}

proof fn constant_offset(mapping: Mapping, bias: Amount, value: Value) {
  require every quantile in mapping.quantiles { quantile.model - quantile.observed == bias }
  claim value - mapping.correct(value) == bias
}
