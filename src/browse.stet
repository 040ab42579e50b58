// Filtering, sorting and counting runs. A query starts from just the rows that its caller may see,
// so nothing that they write in it can reach another project's.
import filters
import json { Json }
import sql
import server/db { Tx }
import server/db_query { column }
import server/http { SignedIn }
import server/owned
import server/row
import server/verbs { Verbs }
import ./access { Member, Runs }
import ./runs { Run }

pub fn add_routes(edit router: http.Router<Text>) {
  router.query("GET /runs", list_all_runs)
  router.query("GET /projects/:project/runs", list_project_runs)
}

data Search is http.Query { filter: Text?, sort: Text? }
type Paging = owned.Wanted<100>

// `total` counts the runs that match, on all pages.
data Found { items: List<Run>, next: Text?, total: Int }
Found is Json { writes_null = true }

fn list_all_runs(caller: SignedIn<Text>, edit tx: Tx, search: Search, paging: Paging) -> Found {
  find(edit tx, access.runs_of(caller), search, paging)
}

fn list_project_runs(member: Member, edit tx: Tx, search: Search, paging: Paging) -> Found {
  find(edit tx, member.runs(), search, paging)
}

fn find(edit tx: Tx, visible: sql.Rows<Runs>, search: Search, paging: Paging) -> Found {
  filter = if search.filter is some(text) { filters.parse(text) } else { filters.everything() }
  sort = filters.parse_sort(search.sort else "model,scenario,variable,realization,first_year")
  query = db_query.build("runs", filter, sort, _ => described(copy visible))
  var page = query.page_in<Run>(edit tx, paging.page())
  runs.add_uncovered_months(edit tx, visible, edit page.items)
  Found { items: page.items, next: page.next, total: row.required(tx.one(query.select_count())) }
}

fn described(take visible: sql.Rows<Runs>) -> db_query.Table {
  db_query.table(
    visible,
    fields: [
      column("id", :uuid),
      column("project", :text),
      column("model", :text),
      column("scenario", :text),
      column("variable", :text),
      column("realization", :text),
      column("first_year", :int),
      column("last_year", :int),
      column("status", :text),
      column("created_at", :time),
    ],
    rule: filters.everything(),
  )
}
