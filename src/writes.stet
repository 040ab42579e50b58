// The two ways to write to a project: `upload`, for a route that also accepts keys, and a `Queuing`
// caller's `change` for any other. Each has src/access.stet check the sender, waits as
// src/turns.stet says, and then saves in one transaction that has the project locked.
import error
import server/db { Tx }
import server/http { Request, Response, SignedIn }
import server/idempotency_sql
import server/marks
import server/verbs
import ./access { InProject, ProjectCaller, Uploader }
import ./holds
import ./turns

pub fn upload<T: http.Input + Copy + Owned>(
  caller: SignedIn<Text>,
  request: Request,
  project_id: Str,
  body: http.Later<T>,
  body_size: Size,
  save: pure fn(Uploader, edit Tx, T) -> Response fails error.Error allowing marks.InTx,
) -> Response {
  sender = access.admit_upload(caller, project_id)
  turns.upload(
    request,
    caller,
    sender.project_id(),
    body_size,
    () => request.compute(() => body.read()),
    uploaded => idempotency_sql.write(request, caller, tx => {
      come_to_gate(edit tx, request, caller, sender.project_id())
      save(sender.lock_project(edit tx), edit tx, uploaded)
    }),
  )
}

// Someone who may queue to change the project as a C. Until it's their turn, they reach no rows.
pub check Queuing<C> { caller: SignedIn<Text>, project_id: Text }

pub Queuing<C: ProjectCaller> is verbs.Caller<Text> {
  checks = access.checks_for(C.least_role)

  // This is one statement, as an upload's is, so it keeps up with sign-in. `admit` could only ask
  // in a transaction, and a burst that waited for those would fill the slots that other projects
  // need.
  fn enter(by: SignedIn<Text>, request: Request) {
    access.check_has_role(by, project_in(request), C.least_role)
  }

  fn admit(take by: SignedIn<Text>, given: InProject, edit _tx: verbs.NoDatabase) -> Queuing<C> {
    Queuing { caller: by, project_id: given.project }
  }
}

// `enter` is given no inputs. The path has already been decoded.
fn project_in(request: Request) -> Text {
  request.path.split('/').get(2) else panic("the path begins with /projects/:project")
}

// Waits for the project's turn, and admits the caller in the transaction, which takes the lock. It
// replies with 204.
pub fn Queuing.change<C: ProjectCaller>(
  self,
  request: Request,
  save: pure fn(C, edit Tx) fails error.Error allowing marks.InTx,
) -> Response {
  turns.change(request, @caller, @project_id, () => idempotency_sql.write(request, @caller, tx => {
    come_to_gate(edit tx, request, @caller, @project_id)
    save(C.admit(@caller, InProject { project: @project_id }, edit tx), edit tx)
    http.empty(204)
  }))
}

// Every write to a project does this before it takes the project's lock.
fn come_to_gate(edit tx: Tx, request: Request, caller: SignedIn<Text>, project_id: Str) {
  if turns.is_long_change(request) {
    holds.shut_gate(edit tx, project_id, caller.id, turns.idempotency_key(request))
  } else {
    holds.pass_gate(edit tx, project_id)
  }
}
