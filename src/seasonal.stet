// Quantile mapping with a mapping for each season.
import ./calendar { Day, Month }
import ./mapping { Amount, Mapping, Value }
import ./seasons { Season, Seasons, month_has_one_season }

pub data Sample { month: Month, value: Value }

pub fn samples(dates: [Day], values: [Value]) -> List<Sample> {
  require dates.size == values.size
  claim result.size == values.size
  claim every at, sample in result {
    sample.month == calendar.month_of(dates[at]) and sample.value == values[at]
  }

  List.filled_by(values.size, at => Sample {
    month: calendar.month_of(dates[at]),
    value: values[at],
  })
}

// A season that lacks training values or observations has no mapping.
pub data SeasonFit { months: Season, mapping: Mapping? }

// It has each season, in the order that they were given.
pub type Fit { pub readonly seasons: List<SeasonFit> }
  claim every month: Month {
    any season in @seasons { season.months.has(month) }
  }

pub fn fit(seasons: Seasons, training: [Sample], observed: [Sample]) -> Fit {
  claim result.seasons.size == seasons.size
  claim every at, fitted in result.seasons {
    fitted.months == seasons[at]
      and fitted.mapping == mapping_alone(seasons[at], training, observed)
  }

  prove every month: Month {
    any season in seasons { season.has(month) }
  } by {
    month_has_one_season(seasons, month)
  }

  Fit { seasons: seasons.map(season => fit_season(season, training, observed)) }
}

fn fit_season(season: Season, training: [Sample], observed: [Sample]) -> SeasonFit {
  claim result.months == season and result.mapping == mapping_alone(season, training, observed)

  (model, real) = (values_in(season, training), values_in(season, observed))
  is_covered = not model.is_empty() and not real.is_empty()
  SeasonFit { months: season, mapping: if is_covered { mapping.fit(model, real) } else { none } }
}

pub fn values_in(months: [Month], samples: [Sample]) -> List<Value> {
  claim result == dated_in(months, samples)

  samples.filter(sample => months.has(sample.month)).map(sample => sample.value)
}

// Returns none if this month's season has no mapping.
pub fn Fit.mapping_for(self, month: Month) -> read Mapping? {
  claim never panics

  season =
    @seasons.first_where(season => season.months.has(month)) else panic("every month has a season")
  season.mapping
}

pub fn Fit.correct(self, sample: Sample) -> Amount? {
  claim never panics

  found = try @mapping_for(sample.month)
  found.correct(sample.value)
}

// Returns, in ascending order, the months of the samples that can't be corrected.
pub fn Fit.uncovered_months(self, samples: [Sample]) -> List<Month> {
  claim every at in 1..result.size { result[at - 1] < result[at] }
  claim every month: Month {
    result.has(month) == samples.any(sample => sample.month == month and @correct(sample) is none)
  }

  calendar.months.filter(month => {
    @mapping_for(month) is none and samples.any(sample => sample.month == month)
  })
}

// ## What a season is owed

pub spec fn dated_in(months: [Month], samples: [Sample]) -> [Value] {
  samples.filter(sample => months.has(sample.month)).map(sample => sample.value)
}

// The mapping of a run that has only this season's training values and observations.
pub spec fn mapping_alone(season: [Month], training: [Sample], observed: [Sample]) -> Mapping? {
  (model, real) = (dated_in(season, training), dated_in(season, observed))
  if model.size == 0 or real.size == 0 { none } else { mapping.fit(model, real) }
}

// Whether `corrected` is what that run would make of the value, or none if it couldn't be fitted.
pub spec fn is_as_if_alone(
  corrected: Amount?,
  value: Value,
  season: [Month],
  training: [Sample],
  observed: [Sample],
) -> Bool {
  match mapping_alone(season, training, observed) {
    some(alone) => corrected is some(amount) and amount == alone.correct(value)
    none => corrected is none
  }
}

// So all that src/mapping.stet proves of a mapping holds within each season.
pub proof fn season_stands_alone(
  seasons: Seasons,
  training: [Sample],
  observed: [Sample],
  season: Season,
  sample: Sample,
) {
  require seasons.has(season), season.has(sample.month)
  claim is_as_if_alone(
    fit(seasons, training, observed).correct(sample),
    sample.value,
    season,
    training,
    observed,
  )

  month_has_one_season(seasons, sample.month)
}

pub proof fn never_decreases(
  seasons: Seasons,
  training: [Sample],
  observed: [Sample],
  smaller: Sample,
  larger: Sample,
) {
  require seasons.any(season => season.has(smaller.month) and season.has(larger.month))
  require smaller.value <= larger.value

  spec fitted = fit(seasons, training, observed)
  claim if fitted.correct(smaller) is some(low) {
    fitted.correct(larger) is some(high) and low <= high
  }

  month_has_one_season(seasons, smaller.month)
  month_has_one_season(seasons, larger.month)
  if fitted.mapping_for(smaller.month) is some(found) {
    mapping.never_decreases(found, smaller.value, larger.value)
  }
}

// Neither the order of a season's samples nor anything about other seasons changes a correction.
pub proof fn only_own_samples_count(
  seasons: Seasons,
  training: [Sample],
  observed: [Sample],
  other_training: [Sample],
  other_observed: [Sample],
  season: Season,
  sample: Sample,
) {
  require seasons.has(season), season.has(sample.month)
  require is_permutation(dated_in(season, training), dated_in(season, other_training))
  require is_permutation(dated_in(season, observed), dated_in(season, other_observed))
  claim fit(seasons, training, observed).correct(sample)
    == fit(seasons, other_training, other_observed).correct(sample)

  season_stands_alone(seasons, training, observed, season, sample)
  season_stands_alone(seasons, other_training, other_observed, season, sample)
  if mapping_alone(season, training, observed) is not none {
    mapping.order_is_ignored(
      dated_in(season, training),
      dated_in(season, observed),
      dated_in(season, other_training),
      dated_in(season, other_observed),
      sample.value,
    )
  }
}
