// Who belongs to a project, and in which role. The database refuses to leave one with no owner.
import error
import json { Json }
import server/db { Page, Tx }
import server/http
import server/members_sql
import server/owned
import server/verbs { Verbs }
import ./access { Collaborator, Member, Role }

pub fn add_routes(edit router: http.Router<Text>) {
  router.query("GET /projects/:project/members", list_collaborators)
  router.change_after("POST /projects/:project/members", find_account, set_role)
  router.change("DELETE /projects/:project/members/:id", remove_collaborator)
}

fn list_collaborators(
  member: Member,
  edit tx: Tx,
  paging: owned.Wanted<100>,
) -> Page<Collaborator> {
  tx.page<Collaborator>(member.collaborators(), "name", paging.page())
}

data Grant is Json { name: Text, role: Role }

// The library finds an account outside any transaction.
fn find_account(_: Member, take _: http.CallKey, grant: Grant) -> (Text, Role) {
  (error.found(members_sql.by_name(grant.name)).id, grant.role)
}

fn set_role(member: Member, edit tx: Tx, granted: (Text, Role)) {
  (account_id, role) = granted
  member.set_role(edit tx, account_id, role)
}

fn remove_collaborator(member: Member, edit tx: Tx, id: Str) { member.remove(edit tx, id) }
