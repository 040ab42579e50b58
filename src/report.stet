// Each month's means before and after correction, which show what a choice of seasons does.
import ./calendar { Month }
import ./mapping { Amount, Mapping, Value }
import ./seasonal { Fit, Sample, dated_in }

// A mean is none if the month has no such values, or if it's a corrected one and there's no
// mapping.
pub data MonthMeans {
  observed: Amount?,
  training_raw: Amount?,
  training_corrected: Amount?,
  future_raw: Amount?,
  future_corrected: Amount?,
}

pub fn means_for(
  month: Month,
  fit: Fit,
  observed: [Sample],
  training: [Sample],
  future: [Sample],
) -> MonthMeans {
  claim is_mean(result.observed, dated_in([month], observed).map(value => value.units))
  claim is_mean(result.training_raw, dated_in([month], training).map(value => value.units))
  claim is_mean(result.future_raw, dated_in([month], future).map(value => value.units))
  claim is_corrected_mean(
    result.training_corrected,
    fit.mapping_for(month),
    dated_in([month], training),
  )
  claim is_corrected_mean(
    result.future_corrected,
    fit.mapping_for(month),
    dated_in([month], future),
  )

  (past, later) = (seasonal.values_in([month], training), seasonal.values_in([month], future))
  MonthMeans {
    observed: mean(seasonal.values_in([month], observed), value => value),
    training_raw: mean(past, value => value),
    training_corrected: corrected_mean(past, fit, month),
    future_raw: mean(later, value => value),
    future_corrected: corrected_mean(later, fit, month),
  }
}

fn corrected_mean(values: [Value], fit: Fit, month: Month) -> Amount? {
  claim is_corrected_mean(result, fit.mapping_for(month), values)

  mapping = try fit.mapping_for(month)
  mean(values, value => mapping.correct(value))
}

// The total can be too large for an Amount.
fn mean(values: [Value], amount_of: fn(Value) -> Amount) -> Amount? {
  if values.is_empty() { return none }
  total = values.sum(value => i128(amount_of(value).units))
  Amount.units(Int(total.floor_div(values.size)))
}

// Whether it's the exact mean of these billionths, rounded down, or none if there are none.
spec fn is_mean(mean: Amount?, units: [Int]) -> Bool {
  match mean {
    some(amount) => amount.units * units.size <= units.sum() < (amount.units + 1) * units.size
    none => units.size == 0
  }
}

spec fn is_corrected_mean(mean: Amount?, mapping: Mapping?, values: [Value]) -> Bool {
  match mapping {
    some(own) => is_mean(mean, values.map(value => own.correct(value).units))
    none => mean is none
  }
}
