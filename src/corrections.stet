// Fits and applies each run's mappings in the background.
//
// An Uploader holds the project's lock, so a run and its observations can't miss each other: the
// one that commits second makes the run pending. The database refuses a change that forgets to, or
// that saves a correction from any but the current observations and seasons.
import cores
import error
import json { AsText, Json }
import sql { Row }
import uuid { Uuid }
import server/db { Tx }
import server/jobs
import server/jobs_sql
import server/owned { Tenant }
import server/row
import ./access { Observations, Runs, Uploader }
import ./calendar { Day, Month }
import ./mapping { Amount, Samples, Value }
import ./seasonal { Fit, Sample }
import ./seasons { Seasons }

pub type Status = awaiting_observations | pending | corrected | uncovered
pub Status is Json
pub Status is Row

pub data FirstStatus is Row { status: Status }

// Selects the status that a new run of this variable begins with.
pub fn first_status(uploader: Uploader, variable: Str) -> sql.Rows<FirstStatus> {
  """
    select case when count(*) = 0 then 'awaiting_observations' else 'pending' end as status
    from {uploader.observations()} where variable = {variable}
    """
}

// Discards the corrections of this variable's runs, including any that are being worked out.
pub fn start_over(uploader: Uploader, edit tx: Tx, variable: Str) {
  tx.execute("""
    update {uploader.runs()}
    set status = 'pending', revision = revision + 1, corrected_from = null,
      fitted_seasons = default, uncovered_months = default, quantile_counts = default,
      model_quantiles = null, observed_quantiles = null, corrected_amounts = null
    where variable = {variable}
    """)
}

pub fn run() {
  jobs_sql.run_due_as_owner(
    "corrections",
    access.pending_runs,
    none,
    once_per: "revision",
    read_inputs,
    (_: Worker, job: jobs.Job<Inputs>) => {
      cores.compute(() => correct(job.value)) else fail error.unavailable("it ran out of time")
    },
    save,
    // The work is bound by the CPU, and more at once would take the connections that requests need.
    jobs.Options { max_concurrent: 4 },
  )
}

// What each step of a run's correction is done as.
type Worker { project: Tenant }

Worker is owned.Worker<Tenant> {
  // There are few workers, so none may wait long for a run. One that a long change locks while it's
  // being corrected is given up, and is found again once its project is free.
  fn admit(take project: Tenant, _work: Str, edit tx: Tx) -> Worker {
    _ = tx.one<Text>("select set_config('lock_timeout', '1s', true)")
    Worker { project }
  }
}

data PendingRun is Row { id: Uuid, revision: Int }

data RunSeries is Row {
  id: Uuid,
  variable: Text,
  revision: Int,
  training_dates: List<Day>,
  training_amounts: Samples,
  future_dates: List<Day>,
  future_amounts: List<Value>,
}

data Observed is Row {
  upload_id: Uuid,
  seasons: AsText<Seasons>,
  dates: List<Day>,
  amounts: Samples,
}

pub data Inputs {
  revision: Int,
  upload_id: Uuid,
  seasons: Seasons,
  training: List<Sample>,
  observed: List<Sample>,
  future: List<Sample>,
}

type Outcome = corrected(List<Amount>) | uncovered(List<Month>)

data Correction { revision: Int, upload_id: Uuid, seasons: Seasons, fit: Fit, outcome: Outcome }

// Work that was cut short is simply done again.
fn read_inputs(worker: Worker, edit tx: Tx, pending: PendingRun, _was_cut_short: Bool) -> Inputs? {
  inputs_of(
    edit tx,
    access.runs_for_job(worker.project).read_only(),
    access.observations_for_job(worker.project),
    pending.id,
  )
}

// The run has to exist and have observations, and either be locked or be read in a snapshot.
pub fn inputs_of(
  edit tx: Tx,
  runs: sql.Rows<Runs>,
  observations: sql.Rows<Observations>,
  id: Uuid,
) -> Inputs {
  series = row.required(tx.find<RunSeries>(runs, id))
  observed = row.required(
    tx.one<Observed>(
      "select upload_id, seasons, dates, amounts from {observations} where variable = {series.variable}"
    )
  )

  Inputs {
    revision: series.revision,
    upload_id: observed.upload_id,
    seasons: observed.seasons.value,
    training: seasonal.samples(series.training_dates, series.training_amounts),
    observed: seasonal.samples(observed.dates, observed.amounts),
    future: seasonal.samples(series.future_dates, series.future_amounts),
  }
}

fn correct(inputs: Inputs) -> Correction {
  spec owed = seasonal.fit(inputs.seasons, inputs.training, inputs.observed)
  claim result.revision == inputs.revision and result.upload_id == inputs.upload_id
  claim result.seasons == inputs.seasons and result.fit == owed
  claim never panics
  claim if result.outcome is :corrected(amounts) {
    amounts.size == inputs.future.size
      and every at, sample in inputs.future { owed.correct(sample) == some(amounts[at]) }
  }

  claim if result.outcome is :uncovered(months) {
    months.size >= 1 and months == owed.uncovered_months(inputs.future)
  }

  fit = seasonal.fit(inputs.seasons, inputs.training, inputs.observed)
  uncovered = fit.uncovered_months(inputs.future)
  outcome: Outcome = if uncovered.is_empty() {
    :corrected(inputs.future.map(sample => fit.correct(sample) else panic("it's covered")))
  } else {
    :uncovered(uncovered)
  }

  Correction {
    revision: inputs.revision,
    upload_id: inputs.upload_id,
    seasons: inputs.seasons,
    fit,
    outcome,
  }
}

// The run is locked, and is as it is now. If its observations or seasons have changed meanwhile, it
// stays pending.
fn save(worker: Worker, edit tx: Tx, found: PendingRun?, correction: Correction) {
  current = found else return
  if current.revision != correction.revision { return }

  results: sql.Assign<Runs> = match correction.outcome {
    :corrected(amounts) => corrected_columns(correction.fit, amounts)
    :uncovered(months) => "status = 'uncovered', uncovered_months = {months}::integer[]"
  }

  tx.must_change("""
    update {access.runs_for_job(worker.project)}
    set corrected_from = {correction.upload_id}, fitted_seasons = {AsText(correction.seasons)},
      {results}
    where id = {current.id}
    """)
}

// The seasons' quantiles are saved end to end, with how many each has.
fn corrected_columns(fit: Fit, amounts: [Amount]) -> sql.Assign<Runs> {
  by_season = fit.seasons.map(season => season.mapping?.quantiles else [])
  quantiles = by_season.join([])
  """
    status = 'corrected', corrected_amounts = {amounts}::numeric[],
    quantile_counts = {by_season.map(own => own.size)}::integer[],
    model_quantiles = {quantiles.map(quantile => quantile.model)}::numeric[],
    observed_quantiles = {quantiles.map(quantile => quantile.observed)}::numeric[]
    """
}
