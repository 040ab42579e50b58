// Who may reach which rows. Each project is a tenant, and a statement takes each table from one of
// these functions, so a handler can't forget the project's condition or the caller's role.

import error
import json { Json }
import sql { Row }
import server/api_keys_sql
import server/auth
import server/db { Tx }
import server/http { SignedIn }
import server/idempotency_sql
import server/marks
import server/members_sql
import server/owned
import server/row_ids
import server/tables { Admits, OfTenant }
import server/verbs
import ./holds
import ./turns

// ## Callers

pub type Role = viewer | editor | owner
pub Role is Json
pub Role is Row

data Membership is Row { role: Role }
type Seats = tables.Seats<Membership>

data InProject { project: Text }

// Fails with 404 unless the caller is in the project. In a change, it also locks the project.
fn find_seat(edit tx: Tx, caller: SignedIn<Text>, project_id: Str) -> (owned.Tenant, Membership) {
  claim succeeds == Admits.admit_in<Seats> returned _
  claim before Admits.admit_in<Seats>(_, member, id, lock) {
    stands_for(member, caller) and id == project_id and lock is none
  }

  Seats.admit_in(edit tx, caller.owner(), project_id)
}

spec fn stands_for(member: auth.Owner, caller: SignedIn<Text>) -> Bool {
  any SignedIn<Text>.owner(asked) returned owner { asked.id == caller.id and owner.id == member.id }
}

// A member of the project in the path. Anyone else gets 404, as if it didn't exist. In a change,
// admitting them also locks the project, so its writes take turns.
pub check Member { caller: SignedIn<Text>, project: owned.Tenant, role: Role }

pub Member is verbs.Caller<Text> {
  checks = ["member"]

  fn admit(take by: SignedIn<Text>, given: InProject, edit tx: Tx) -> Member {
    (project, membership) = find_seat(edit tx, by, given.project)
    Member { caller: by, project, role: membership.role }
  }
}

// Whether the database has been asked about the caller's membership of this project, and found one.
pub spec fn Member.was_admitted(self) -> Bool {
  any find_seat(_, _, _) returned seat { seat.0.id == @project.id }
}

fn Member.check_is_owner(self) {
  if @role is not :owner { fail error.forbidden() }
}

// Someone who may change the project's runs and observations. If they're admitted in a change, the
// project is locked until it commits.
pub check Uploader { caller: SignedIn<Text>, project: owned.Tenant }

pub Uploader is verbs.Caller<Text> {
  checks = ["member", "viewer"]

  fn admit(take by: SignedIn<Text>, given: InProject, edit tx: Tx) -> Uploader {
    (project, membership) = find_seat(edit tx, by, given.project)
    membership.check_may_upload()
    Uploader { caller: by, project }
  }
}

// Whether the caller has been found to be an editor or an owner of this project.
pub spec fn Uploader.was_admitted(self) -> Bool {
  by_session = any find_seat(_, _, _) returned seat {
    seat.0.id == @project.id and seat.1.role is :editor | :owner
  }

  by_session_or_key = any api_keys_sql.tenant<Membership>(_, _, _) returned seat {
    seat.0.id == @project.id and seat.1.role is :editor | :owner
  }

  by_session or by_session_or_key
}

// Ask this inside a change, where `find_seat` takes the lock itself.
pub spec fn Uploader.holds_lock(self) -> Bool {
  by_admission = any find_seat(_, _, _) returned seat { seat.0.id == @project.id }
  by_hand = any Tx.lock<auth.TenantMarker>(_, locked) returned _ { locked.id == @project.id }
  by_admission or by_hand
}

fn Membership.check_may_upload(self) {
  if @role is :viewer { fail error.forbidden() }
}

pub const upload_scope: Str = "upload"

// Admits an Uploader on a route that also accepts keys, and gives `save` the body in a transaction.
// A key's project can't be looked up in one, but each statement checks the membership again.
pub fn upload<T: http.Input + Copy + Owned>(
  caller: SignedIn<Text>,
  request: http.Request,
  project_id: Str,
  body: http.Later<T>,
  body_size: Size,
  save: pure fn(Uploader, edit Tx, T) -> http.Response fails error.Error allowing marks.InTx,
) -> http.Response {
  (project, membership) = api_keys_sql.tenant<Membership>(caller, project_id, upload_scope)
  membership.check_may_upload()
  turns.upload(
    request,
    caller,
    project.id,
    body_size,
    () => request.compute(() => body.read()),
    uploaded => {
      idempotency_sql.write(request, caller, tx => {
        come_to_gate(edit tx, request, caller, project.id)
        tx.lock(project)
        save(Uploader { caller, project }, edit tx, uploaded)
      })
    },
  )
}

// Every change to a project does this before it takes the project's lock.
fn come_to_gate(edit tx: Tx, request: http.Request, caller: SignedIn<Text>, project_id: Str) {
  if turns.is_long_change(request) {
    holds.shut_gate(edit tx, project_id, caller.id, turns.idempotency_key(request))
  } else {
    holds.pass_gate(edit tx, project_id)
  }
}

// An owner of the project, who may manage its upload keys.
pub check KeyKeeper { pub readonly caller: SignedIn<Text>, pub readonly project: owned.Tenant }

pub KeyKeeper is verbs.Caller<Text> {
  checks = ["member", "viewer", "editor"]

  fn admit(take by: SignedIn<Text>, given: InProject, edit tx: Tx) -> KeyKeeper {
    (project, membership) = find_seat(edit tx, by, given.project)
    if membership.role is not :owner { fail error.forbidden() }
    KeyKeeper { caller: by, project }
  }
}

// ## Changes other than uploads

// A kind of caller that can be admitted in a change.
pub trait Changer: verbs.Caller<Text> {
  admit_in_change(caller: SignedIn<Text>, project_id: Str, edit tx: Tx) -> Self
    fails error.Error allowing marks.InTx
}

pub Member is Changer {
  fn admit_in_change(caller: SignedIn<Text>, project_id: Str, edit tx: Tx) -> Member {
    Member.admit(caller, InProject { project: project_id }, edit tx)
  }
}

pub Uploader is Changer {
  fn admit_in_change(caller: SignedIn<Text>, project_id: Str, edit tx: Tx) -> Uploader {
    Uploader.admit(caller, InProject { project: project_id }, edit tx)
  }
}

pub KeyKeeper is Changer {
  fn admit_in_change(caller: SignedIn<Text>, project_id: Str, edit tx: Tx) -> KeyKeeper {
    KeyKeeper.admit(caller, InProject { project: project_id }, edit tx)
  }
}

// Someone who may queue to change the project as a C. Until it's their turn, they reach no rows.
pub check Queuing<C> { caller: SignedIn<Text>, project_id: Text }

pub Queuing<C: Changer> is verbs.Caller<Text> {
  checks = C.checks

  // This is one statement, as an upload's is, so it keeps up with sign-in. `admit` could only ask
  // in a transaction, and a burst that waited for those would fill the slots that other projects
  // need.
  fn enter(by: SignedIn<Text>, request: http.Request) {
    (_, membership) = Seats.admit(by.owner(), project_in(request))
    if C.checks.has(membership.role.name) { fail error.forbidden() }
  }

  fn admit(take by: SignedIn<Text>, given: InProject, edit _tx: verbs.NoDatabase) -> Queuing<C> {
    Queuing { caller: by, project_id: given.project }
  }
}

// `enter` is given no inputs. The path has already been decoded.
fn project_in(request: http.Request) -> Text {
  request.path.split('/').get(2) else panic("the path begins with /projects/:project")
}

// Waits for the project's turn, and admits the caller in the transaction, which takes the lock. It
// replies with 204.
pub fn Queuing.change<C: Changer>(
  self,
  request: http.Request,
  save: pure fn(C, edit Tx) fails error.Error allowing marks.InTx,
) -> http.Response {
  turns.change(request, @caller, @project_id, () => idempotency_sql.write(request, @caller, tx => {
    come_to_gate(edit tx, request, @caller, @project_id)
    save(C.admit_in_change(@caller, @project_id, edit tx), edit tx)
    http.empty(204)
  }))
}

// ## Projects

pub type Projects {}

Projects is tables.OfTenant {
  name = "project"
  tenant_column = "id"
}

pub Projects is row_ids.Table {
  Key = Text
  fn column() -> row_ids.Column { Projects.whole().ids_in("id") }
}

// Makes a tenant that the caller owns, and returns the place for its row.
pub fn new_project(edit tx: Tx, caller: SignedIn<Text>) -> sql.Writable<Projects> {
  Projects.writable(owned.create_tenant(edit tx, caller.owner(), Role.owner.name))
}

pub fn projects_of(caller: SignedIn<Text>) -> sql.Rows<Projects> {
  Projects.readable_in(Seats.tenants_of(caller.owner()))
}

pub fn Member.readable_project(self) -> sql.Rows<Projects> { Projects.readable(@project) }
pub fn Uploader.readable_project(self) -> sql.Rows<Projects> { Projects.readable(@project) }

// The project's other rows go with it, by their foreign keys.
pub fn Member.delete_project(self, edit tx: Tx) {
  @check_is_owner()
  tx.must_change("delete from {Projects.writable(@project)}")
  members_sql.remove_tenant(edit tx, @project)
}

// ## Collaborators

pub data Collaborator is Json, Row { id: Text, name: Text, role: Role }

pub fn Member.collaborators(self) -> sql.Rows<Collaborator> {
  """
    select account.id, account.name, seat.role from {Seats.readable(@project)} seat
    join {members_sql.member_names()} account on account.id = seat.who
    """
}

pub fn Member.set_role(self, edit tx: Tx, account_id: Str, role: Role) {
  @check_is_owner()
  tx.execute("""
    insert into {Seats.writable(@project)} (who, role) values ({account_id}, {role})
    on conflict (tenant, who) do update set role = excluded.role
    """)
}

// An owner may remove anyone, and anyone may leave.
pub fn Member.remove(self, edit tx: Tx, account_id: Str) {
  if account_id != @caller.id { @check_is_owner() }
  tx.must_change("delete from {Seats.writable(@project)} where who = {account_id}")
}

// ## A project's data
// Only an Uploader or the background work can write it.

pub type Observations {}

Observations is tables.OfTenant {
  name = "observations"
  tenant_column = "project"
}

pub fn Uploader.observations(self) -> sql.Writable<Observations> { Observations.writable(@project) }
pub fn Member.observations(self) -> sql.Rows<Observations> { Observations.readable(@project) }

pub type Runs {}

Runs is tables.OfTenant {
  name = "run"
  tenant_column = "project"
  outlives = ["variable"]  // A run may be pushed before its variable has observations.

  // A correction is made from these, and is only made again for new observations or seasons.
  fixed = ["variable", "training_dates", "training_amounts", "future_dates", "future_amounts"]
}

pub fn Uploader.runs(self) -> sql.Writable<Runs> { Runs.writable(@project) }
pub fn Member.runs(self) -> sql.Rows<Runs> { Runs.readable(@project) }

pub fn runs_of(caller: SignedIn<Text>) -> sql.Rows<Runs> {
  claim before Admits.tenants_of<Seats>(member) { stands_for(member, caller) }
  claim if succeeds {
    any OfTenant.readable_in<Runs>(_) returned rows { identical(rows, result) }
  }

  Runs.readable_in(Seats.tenants_of(caller.owner()))
}

// The runs that they may copy. A key only reaches its own project, whichever its creator is in.
pub fn Uploader.originals(self) -> sql.Rows<Runs> {
  claim before runs_of(asked) {
    asked.id == @caller.id and api_keys_sql.caller_key_id(asked) is none
  }

  claim before Uploader.runs(own) { own.project.id == @project.id }

  if api_keys_sql.caller_key_id(@caller) is none { runs_of(@caller) } else { @runs().read_only() }
}

// ## The background work
// It has no caller. It finds every project's pending runs, and is given each run's own project.

pub fn runs_for_job(project: owned.Tenant) -> sql.Writable<Runs> { Runs.writable(project) }

pub fn observations_for_job(project: owned.Tenant) -> sql.Rows<Observations> {
  Observations.readable(project)
}

// A held project's are left until it's free, since its change may have them locked.
pub fn pending_runs() -> owned.Due<Runs, auth.TenantMarker> {
  Runs.whole().due_when("status = 'pending' and {holds.passes_gate<Runs>()}")
}
