// What was observed in a project's training years, with one series for each variable, and the
// seasons that each is divided into.
import error
import json { AsText, Json }
import sql { Row }
import server/db { Page, Tx }
import server/http { Later, Request, Response, SignedIn }
import server/owned
import server/row
import server/verbs { Verbs }
import ./access { Member, Uploader }
import ./corrections
import ./projects
import ./seasons { Seasons }
import ./series { Series, Variable }
import ./turns
import ./writes { Queuing }

pub fn add_routes(edit router: http.Router<Text>) {
  router.query("GET /projects/:project/observations", list_observations)
  router.with(series.upload_options, uploads => {
    uploads.with(turns.long_change_options, group => {
      group.write("PUT /projects/:project/observations/:variable", upload_observations)
    })
  })

  router.with(turns.long_change_options, group => {
    group.write("PUT /projects/:project/observations/:variable/seasons", choose_seasons)
  })
}

const max_variables_per_project = 1_000

data Summary is Json, Row {
  variable: Text,
  samples: Int,
  uploaded_at: Moment,
  seasons: AsText<Seasons>,
}

fn list_observations(member: Member, edit tx: Tx, paging: owned.Wanted<100>) -> Page<Summary> {
  summaries: sql.Rows<Summary> = "select variable, cardinality(amounts) as samples, uploaded_at, seasons from {member.observations()}"
  tx.page<Summary>(summaries, "variable", paging.page())
}

fn upload_observations(
  caller: SignedIn<Text>,
  request: Request,
  project: Str,
  variable: Variable,
  body: Later<Series>,
  sent: http.Body,
) -> Response {
  writes.upload(caller, request, project, body, sent.bytes.size, (uploader, tx, observed) => {
    replace_observations(uploader, edit tx, variable, observed)
    http.empty(204)
  })
}

fn replace_observations(uploader: Uploader, edit tx: Tx, variable: Variable, observed: Series) {
  series.check_within(observed.dates, projects.training_years(uploader, edit tx), "dates")

  observations = uploader.observations()
  kept = tx.execute_one<AsText<Seasons>>(
    "delete from {observations} where variable = {variable} returning seasons"
  ) else AsText(seasons.whole_year)

  others = row.required(tx.one<Int>("select count(*) from {observations}"))
  if others >= max_variables_per_project { fail error.conflict(code: "too_many_variables") }

  tx.execute("""
    insert into {observations} (variable, dates, amounts, seasons)
    values ({variable}, {observed.dates}::text[], {observed.amounts()}::numeric[], {kept})
    """)
  corrections.start_over(uploader, edit tx, variable)
}

data Choice is Json { seasons: Seasons }

fn choose_seasons(
  caller: Queuing<Uploader>,
  request: Request,
  variable: Variable,
  choice: Choice,
) -> Response {
  chosen = AsText(seasons.in_order(choice.seasons))
  caller.change(request, (uploader, tx) => {
    observations = uploader.observations()
    current = error.found(
      tx.one<AsText<Seasons>>("select seasons from {observations} where variable = {variable}")
    )
    if current == chosen { return }

    tx.must_change("update {observations} set seasons = {chosen} where variable = {variable}")
    corrections.start_over(uploader, edit tx, variable)
  })
}
