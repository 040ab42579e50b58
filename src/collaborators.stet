// Who belongs to a project, and in which role. The database refuses to leave one with no owner.
import error
import json { Json }
import server/db { Page, Tx }
import server/http { Request, Response }
import server/members_sql
import server/owned
import server/verbs { Verbs }
import ./access { Collaborator, Member, Role }
import ./turns
import ./writes { Queuing }

pub fn add_routes(edit router: http.Router<Text>) {
  router.query("GET /projects/:project/members", list_collaborators)
  router.with(turns.options, group => {
    group.write("POST /projects/:project/members", set_role)
    group.write("DELETE /projects/:project/members/:id", remove_collaborator)
  })
}

fn list_collaborators(
  member: Member,
  edit tx: Tx,
  paging: owned.Wanted<100>,
) -> Page<Collaborator> {
  tx.page<Collaborator>(member.collaborators(), "name", paging.page())
}

data Grant is Json { name: Text, role: Role }

fn set_role(caller: Queuing<Member>, request: Request, grant: Grant) -> Response {
  // The library finds an account outside any transaction.
  account = error.found(members_sql.by_name(grant.name))
  caller.change(request, (member, tx) => member.set_role(edit tx, account.id, grant.role))
}

fn remove_collaborator(caller: Queuing<Member>, request: Request, id: Str) -> Response {
  caller.change(request, (member, tx) => member.remove(edit tx, id))
}
