// Quantile mapping. Values are exact decimals, so an offset is added with no rounding.

pub type Amount = Decimal(9)

// What a model or an instrument can give. The range leaves room to add any offset.
pub type Value = Amount where -1_000_000_000 <= it <= 1_000_000_000

// The model's value and the observed one at the same probability.
pub data Quantile { model: Value, observed: Value }

pub fn Quantile.offset(self) -> Amount { @observed - @model }

// Its quantiles go from the training minimum to the training maximum.
pub type Mapping { pub readonly quantiles: List<Quantile> }
  claim @quantiles.size >= 1
  claim every later in 0..@quantiles.size {
    every earlier in 0..later {
      @quantiles[earlier].model <= @quantiles[later].model
        and @quantiles[earlier].observed <= @quantiles[later].observed
    }
  }

// Between two quantiles this interpolates, and beyond an end it adds that end's offset. A value
// that equals several quantiles gets the middle one, or the lower of the two in the middle.
pub fn Mapping.correct(self, value: Value) -> Amount {
  spec lowest = @quantiles[0]
  spec highest = @quantiles[@quantiles.size - 1]
  claim never panics
  claim if value < lowest.model { result - value == lowest.observed - lowest.model }
  claim if value > highest.model { result - value == highest.observed - highest.model }

  // Inside the training range, it never gives an extreme that wasn't observed.
  claim if lowest.model <= value <= highest.model { lowest.observed <= result <= highest.observed }

  // The quantiles from `first_tied` up to `first_above` equal the value.
  first_tied = @quantiles.partition_point(quantile => quantile.model < value)
  first_above = @quantiles.partition_point(quantile => quantile.model <= value)

  if first_above == 0 { return value + @quantiles[0].offset() }
  if first_tied == @quantiles.size { return value + @quantiles[first_tied - 1].offset() }
  if first_tied < first_above {
    return @quantiles[(first_tied + first_above - 1) / 2].observed
  }

  (below, above) = (@quantiles[first_above - 1], @quantiles[first_above])
  part = (value - below.model).units
  interpolate(below.observed, above.observed, part, whole: (above.model - below.model).units)
}

// Returns the value that is `part / whole` of the way from `low` to `high`, rounded down.
fn interpolate(low: Value, high: Value, part: Int, whole: Int) -> Value {
  require low <= high, 0 <= part < whole
  claim low <= result <= high
  claim result.units == low.units + (high.units - low.units) * part / whole

  low + Amount.units((high - low).units.mul_div(part, whole, :floor) else never)
}

pub proof fn never_decreases(mapping: Mapping, smaller: Value, larger: Value) {
  require smaller <= larger
  claim mapping.correct(smaller) <= mapping.correct(larger)
}
