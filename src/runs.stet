// Registering runs, by a push or as a copy, and showing and deleting them. A run never changes, so
// to replace one, delete it and push it again.
import error
import json { Json }
import sql { Row, Sql }
import uuid { Uuid }
import server/db { Tx }
import server/http { Later, Request, Response, SignedIn }
import server/row
import server/verbs { Verbs }
import ./access { Member, Runs, Uploader }
import ./calendar { Day, Month, Years }
import ./corrections { Status }
import ./mapping { Samples }
import ./projects
import ./series { Series, Variable }
import ./turns
import ./writes { Queuing }

pub fn add_routes(edit router: http.Router<Text>) {
  router.query("GET /projects/:project/runs/:id", show_run)
  router.with(turns.options, group => group.write("DELETE /projects/:project/runs/:id", delete_run))
  router.with(series.upload_options, group => {
    group.write("POST /projects/:project/runs", push_runs)
    group.write("POST /projects/:project/runs/copy", copy_run)
  })
}

// ## What pushes and copies share

const max_runs_per_project = 10_000

fn check_room(uploader: Uploader, edit tx: Tx, more_runs: Size) {
  registered = row.required(tx.one<Int>("select count(*) from {uploader.runs()}"))
  if registered > max_runs_per_project - more_runs { fail error.conflict(code: "too_many_runs") }
}

// A run is a duplicate if its project has one that's the same in all of these.
data Identity is Row {
  model: Text,
  scenario: Text,
  variable: Text,
  realization: Text,
  period: Years,
}

const identity_columns: Sql = "model, scenario, variable, realization, first_year, last_year"

fn Identity.as_row(self) -> sql.Rows<Identity> {
  """
    select {@model} as model, {@scenario} as scenario, {@variable} as variable,
      {@realization} as realization, {@period.first} as first_year, {@period.last} as last_year
    """
}

data BothSeries is Row {
  training_dates: List<Day>,
  training_amounts: Samples,
  future_dates: List<Day>,
  future_amounts: Samples,
}

// Returns none if the run is a duplicate, or if `source` has no row. The columns go by position.
fn insert_run(
  uploader: Uploader,
  edit tx: Tx,
  run: Identity,
  source: sql.Rows<BothSeries>,
) -> Uuid? {
  tx.execute_one<Uuid>("""
    insert into {uploader.runs()} (
      model, scenario, variable, realization, first_year, last_year, status,
      training_dates, training_amounts, future_dates, future_amounts)
    select * from {run.as_row()} named, {corrections.first_status(uploader, run.variable)} begun,
      {source} source
    on conflict (project, {identity_columns}) do nothing
    returning id
    """)
}

// ## Pushes

type Label = Text where 1 <= it.size <= 100

data NewRun is Json {
  model: Label,
  scenario: Label,
  variable: Variable,
  realization: Label = "r1",  // Tells apart the runs of one model under one scenario.
  period: Years,
  training: Series,
  future: Series,
}

fn NewRun.identity(self) -> Identity {
  Identity {
    model: @model,
    scenario: @scenario,
    variable: @variable,
    realization: @realization,
    period: @period,
  }
}

fn NewRun.both_series(self) -> sql.Rows<BothSeries> {
  """
    select {@training.dates}::text[] as training_dates,
      {@training.amounts()}::numeric[] as training_amounts,
      {@future.dates}::text[] as future_dates,
      {@future.amounts()}::numeric[] as future_amounts
    """
}

type NewRuns = List<NewRun> where 1 <= it.size <= 1_000

data Batch is Json { runs: NewRuns }
data Pushed is Json { ids: List<Uuid> }

fn push_runs(
  caller: SignedIn<Text>,
  request: Request,
  project: Str,
  body: Later<Batch>,
  sent: http.Body,
) -> Response {
  writes.upload(caller, request, project, body, sent.bytes.size, (uploader, tx, batch) => {
    // A repeat is admitted too, and this reply has only ids, so it's safe to send again.
    http.json(201, json.encode(register(uploader, edit tx, batch))).any_repeat()
  })
}

// This is one transaction, so if any run is refused, none is saved.
fn register(uploader: Uploader, edit tx: Tx, batch: Batch) -> Pushed {
  training_years = projects.training_years(uploader, edit tx)
  for at, new in batch.runs {
    series.check_within(new.training.dates, training_years, "runs[{at}].training.dates")
    series.check_within(new.future.dates, new.period, "runs[{at}].future.dates")
  }

  check_room(uploader, edit tx, batch.runs.size)

  var ids = List<Uuid>()
  for at, new in batch.runs {
    id = insert_run(uploader, edit tx, new.identity(), new.both_series())
      else fail error.conflict("runs[{at}] is already registered", code: "duplicate_run")
    ids.push(id)
  }

  Pushed { ids }
}

// ## Copies

data CopyOf is Json { run: Uuid }
data Copied is Json { id: Uuid }

data Original is Row { id: Uuid, identity: Identity, training_dates: List<Day> }

fn copy_run(
  caller: SignedIn<Text>,
  request: Request,
  project: Str,
  body: Later<CopyOf>,
  sent: http.Body,
) -> Response {
  writes.upload(caller, request, project, body, sent.bytes.size, (uploader, tx, wanted) => {
    // A repeat only shows the copy's id, so its sender needn't still be able to see the original.
    http.json(201, json.encode(register_copy(uploader, edit tx, wanted.run))).any_repeat()
  })
}

// The original isn't locked, so its project can't delay this. A run's upload never changes, so the
// most that can happen between the two reads of it is that it's no longer found.
fn register_copy(uploader: Uploader, edit tx: Tx, original_id: Uuid) -> Copied {
  original = error.found(tx.find<Original>(uploader.originals(), original_id))
  training_years = projects.training_years(uploader, edit tx)
  series.check_within(original.training_dates, training_years, "training.dates")
  check_room(uploader, edit tx, 1)
  if is_duplicate(uploader, edit tx, original.identity) {
    fail error.conflict("this run is already registered", code: "duplicate_run")
  }

  // The values stay in the database. Loading them would cost a tiny request up to 100 MB.
  source: sql.Rows<BothSeries> = """
    select training_dates, training_amounts, future_dates, future_amounts
    from {uploader.originals()} where id = {original.id}
    """
  Copied { id: error.found(insert_run(uploader, edit tx, original.identity, source)) }
}

// A copy asks this first, since its insert can't tell a duplicate from an original that has gone.
fn is_duplicate(uploader: Uploader, edit tx: Tx, run: Identity) -> Bool {
  found = tx.one<Uuid>(
    "select id from {uploader.runs()} join {run.as_row()} named using ({identity_columns})"
  )
  found is not none
}

// ## Showing and deleting

pub data Run is Json {
  id: Uuid,
  project: Text,
  model: Text,
  scenario: Text,
  variable: Text,
  realization: Text,
  period: Years,
  status: Status,
  uncovered_months: List<Month> = [],
  created_at: Moment,
}

// server/db_query can't select an array, so call `add_uncovered_months` before showing a run.
pub Run is Row { skip uncovered_months }

data Uncovered is Row { id: Uuid, uncovered_months: List<Month> }

// `visible` has to include these runs, and `tx` has to be the snapshot that they were read in.
pub fn add_uncovered_months(edit tx: Tx, visible: sql.Rows<Runs>, edit runs: [Run]) {
  uncovered = runs.filter(run => run.status is :uncovered)
  if uncovered.is_empty() { return }

  found = tx.all<Uncovered>("""
    select id, uncovered_months from {visible}
    where project = any({uncovered.map(run => run.project)}) and id = any({uncovered.map(run => run.id)}::uuid[])
    """)
  for edit run in runs {
    if found.first_where(each => each.id == run.id) is some(own) {
      run.uncovered_months = own.uncovered_months
    }
  }
}

fn show_run(member: Member, edit tx: Tx, id: Uuid) -> Run {
  var shown = [error.found(tx.find<Run>(member.runs(), id))]
  add_uncovered_months(edit tx, member.runs(), edit shown)
  shown[0]
}

fn delete_run(caller: Queuing<Uploader>, request: Request, id: Uuid) -> Response {
  caller.change(request, (uploader, tx) => {
    tx.must_change("delete from {uploader.runs()} where id = {id}")
  })
}
