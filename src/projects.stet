// Projects, each of which fixes the years that its runs are trained on.
import error
import json { Json }
import sql { Row }
import server/db { Page, Tx }
import server/http { Created, SignedIn }
import server/owned
import server/row
import server/row_ids { Id }
import server/verbs { Verbs }
import ./access { Member, Projects, Uploader }
import ./calendar { Years }
import ./turns
import ./writes { Queuing }

pub fn add_routes(edit router: http.Router<Text>) {
  router.change("POST /projects", add_project)
  router.read("GET /projects", list_projects)
  router.query("GET /projects/:project", show_project)
  router.with(
    turns.long_change_options,
    group => group.write("DELETE /projects/:project", delete_project),
  )
}

const max_projects_per_creator = 100

type Name = Text where 1 <= it.char_count() <= 200

data NewProject is Json { name: Name, training_years: Years }
data Project is Json, Row { id: Id<Projects>, name: Text, training_years: Years }

fn add_project(caller: SignedIn<Text>, edit tx: Tx, new: NewProject) -> Created<Project> {
  tx.lock(caller.owner())  // so that two requests can't both take the last place
  created = row.required(
    tx.one<Int>("select count(*) from {access.projects_of(caller)} where created_by = {caller.id}")
  )
  if created >= max_projects_per_creator { fail error.conflict(code: "too_many_projects") }

  project = access.new_project(edit tx, caller)
  Created(row.required(tx.execute_one<Project>("""
    insert into {project} (name, first_year, last_year, created_by)
    values ({new.name}, {new.training_years.first}, {new.training_years.last}, {caller.id})
    returning *
    """)))
}

fn list_projects(caller: SignedIn<Text>, paging: owned.Wanted<100>) -> Page<Project> {
  db.page<Project>(access.projects_of(caller), "name, id", paging.page())
}

fn show_project(member: Member, edit tx: Tx) -> Project {
  row.required(tx.one<Project>("select * from {member.readable_project()}"))
}

fn delete_project(caller: Queuing<Member>, request: http.Request) -> http.Response {
  caller.change(request, (member, tx) => member.delete_project(edit tx))
}

pub fn training_years(uploader: Uploader, edit tx: Tx) -> Years {
  row.required(tx.one<Years>("select first_year, last_year from {uploader.readable_project()}"))
}
