// Fits and applies each run's mapping in the background.
//
// An Uploader holds the project's lock, so a run and its observations can't miss each other: the
// one that commits second makes the run pending. The database refuses a change that forgets to, or
// that saves a correction from any but the current observations.
import cores
import error
import json { Json }
import sql { Row }
import uuid { Uuid }
import server/db { Tx }
import server/jobs
import server/jobs_sql
import server/owned { Tenant }
import server/row
import ./access { Uploader }
import ./mapping { Amount, Quantile, Samples, Value }

pub type Status = awaiting_observations | pending | corrected
pub Status is Json
pub Status is Row

// Returns the status that a new run of this variable begins with.
pub fn first_status(uploader: Uploader, edit tx: Tx, variable: Str) -> Status {
  observations = uploader.observations()
  found = tx.one<Text>("select variable from {observations} where variable = {variable}")
  if found is none { :awaiting_observations } else { :pending }
}

// Discards the corrections of this variable's runs, including any that are being worked out.
pub fn start_over(uploader: Uploader, edit tx: Tx, variable: Str) {
  tx.execute("""
    update {uploader.runs()}
    set status = 'pending', revision = revision + 1, corrected_from = null,
      model_quantiles = null, observed_quantiles = null, corrected_amounts = null
    where variable = {variable}
    """)
}

pub fn run() {
  jobs_sql.run_due_as_owner(
    "corrections",
    access.pending_runs,
    none,
    once_per: "revision",
    read_inputs,
    (_: Tenant, job: jobs.Job<Inputs>) => {
      cores.compute(() => correct(job.value)) else fail error.unavailable("it ran out of time")
    },
    save,
    // The work is bound by the CPU, and more at once would take the connections that requests need.
    jobs.Options { max_concurrent: 4 },
  )
}

data PendingRun is Row { id: Uuid, variable: Text, revision: Int }
data RunAmounts is Row { id: Uuid, training_amounts: Samples, future_amounts: List<Value> }
data Observed is Row { upload_id: Uuid, amounts: Samples }

data Inputs {
  revision: Int,
  upload_id: Uuid,
  training: Samples,
  observed: Samples,
  future: List<Value>,
}

data Correction { revision: Int, upload_id: Uuid, quantiles: List<Quantile>, amounts: List<Amount> }

// Work that was cut short is simply done again.
fn read_inputs(project: Tenant, edit tx: Tx, pending: PendingRun, _was_cut_short: Bool) -> Inputs? {
  amounts = row.required(tx.find<RunAmounts>(access.runs_for_job(project), pending.id))
  observed = row.required(tx.one<Observed>("""
    select upload_id, amounts from {access.observations_for_job(project)}
    where variable = {pending.variable}
    """))

  Inputs {
    revision: pending.revision,
    upload_id: observed.upload_id,
    training: amounts.training_amounts,
    observed: observed.amounts,
    future: amounts.future_amounts,
  }
}

fn correct(inputs: Inputs) -> Correction {
  claim result.revision == inputs.revision and result.upload_id == inputs.upload_id
  claim result.quantiles == mapping.fit(inputs.training, inputs.observed).quantiles
  claim result.amounts.size == inputs.future.size
  claim every at in 0..inputs.future.size {
    result.amounts[at] == mapping.fit(inputs.training, inputs.observed).correct(inputs.future[at])
  }

  fitted = mapping.fit(inputs.training, inputs.observed)
  amounts = inputs.future.map(value => fitted.correct(value))
  Correction {
    revision: inputs.revision,
    upload_id: inputs.upload_id,
    quantiles: fitted.quantiles,
    amounts,
  }
}

// The run is locked, and is as it is now. If its observations have been replaced meanwhile, it
// stays pending.
fn save(project: Tenant, edit tx: Tx, found: PendingRun?, correction: Correction) {
  current = found else return
  if current.revision != correction.revision { return }

  tx.must_change("""
    update {access.runs_for_job(project)}
    set status = 'corrected', corrected_from = {correction.upload_id},
      model_quantiles = {correction.quantiles.map(quantile => quantile.model)}::numeric[],
      observed_quantiles = {correction.quantiles.map(quantile => quantile.observed)}::numeric[],
      corrected_amounts = {correction.amounts}::numeric[]
    where id = {current.id}
    """)
}
