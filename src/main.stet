// A service that corrects the bias of climate ensemble runs by quantile mapping. Any number of
// copies can share the database. NOTES.md lists the rules that must always hold.

import cores
import settings
import system
import server/account
import server/config
import server/db { Db }
import server/http
import server/session
import server/session_sql
import server/slots
import server/tables
import ./access
import ./accounts
import ./browse
import ./collaborators
import ./corrections
import ./database
import ./lobby
import ./observations
import ./projects
import ./results
import ./runs
import ./shares
import ./upload_keys

// A route only reaches the runs and observations of a project that its caller has been found to be
// in, during that same request. To change them, the caller has to be more than a viewer, and the
// transaction that does it has to have locked the project.
claim before access.Member.runs(member) inside http.run_route { member.was_admitted() }
claim before access.Member.observations(member) inside http.run_route { member.was_admitted() }
claim before access.Uploader.runs(uploader) inside http.run_route { uploader.was_admitted() }

claim before access.Uploader.observations(uploader) inside http.run_route {
  uploader.was_admitted()
}

claim before access.Uploader.runs(uploader) inside db.change { uploader.holds_lock() }
claim before access.Uploader.observations(uploader) inside db.change { uploader.holds_lock() }

claim never uses access.runs_of except [browse.list_all_runs, access.Uploader.originals]
claim never uses access.runs_for_job except [corrections.run]
claim never uses access.observations_for_job except [corrections.run]

// There's no other way to a table's rows. If you add one to runs or observations, give it a rule.
claim never uses tables.OfTenant.readable except [
  access.Member.runs,
  access.Member.observations,
  access.observations_for_job,
  access.Member.readable_project,
  access.Uploader.readable_project,
  access.Member.collaborators,
]

claim never uses tables.OfTenant.writable except [
  access.Uploader.runs,
  access.Uploader.observations,
  access.runs_for_job,
  access.new_project,
  access.Member.delete_project,
  access.Member.set_role,
  access.Member.remove,
]

claim never uses tables.OfTenant.readable_in except [access.runs_of, access.projects_of]
claim never uses tables.OfTenant.whole except [corrections.run, access.Projects.column]
claim never uses tables.OfTenant.as_parents

fn add_routes(edit router: http.Router<Text>) {
  accounts.add_routes(edit router)
  projects.add_routes(edit router)
  collaborators.add_routes(edit router)
  observations.add_routes(edit router)
  runs.add_routes(edit router)
  browse.add_routes(edit router)
  results.add_routes(edit router)
  upload_keys.add_routes(edit router)
  router.background(corrections.run)
  router.health("/healthz", () => true)
}

// HOSTS lists the names that the server answers to, and DATABASE_URL names the database.
fn main() {
  system.private_file_modes()
  host = settings.host("HOST") else "127.0.0.1"
  port = settings.port("PORT") else 8080
  usual_connections = settings.int("SQL_POOL", 1, 1_024 - shares.max_long_changes) else 16
  http_config = http.Config { max_body: 65_536 }

  // Check the settings first, since a migration can't be undone.
  http_config.validate(host)
  session.bearer_only()
  account.reserve_hash_memory()

  var opened = db.open_from_settings(db.all_read_committed())
  opened.set_max_connections(usual_connections + shares.max_long_changes)
  opened.migrate<database.Migrations>()

  // The cores share their connections, so they have to share their queues.
  with slots.Slots = slots.SlotTable.new(), lobby.Lobby = lobby.Occupancy.new() {
    cores.each(config.core_count(port), _ => {
      with Db = opened, session.Sessions = session_sql.in_db() {
        http.serve(host, port, http_config, accounts.identify, http.json_errors, add_routes)
      }
    })
  }
}
