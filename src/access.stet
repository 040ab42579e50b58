// Who may reach which rows. Each project is a tenant, and a statement takes each table from one of
// these functions, so a handler can't forget the project's condition or the caller's role.

import error
import json { Json }
import sql { Row }
import server/api_keys_sql
import server/auth
import server/db { Tx }
import server/http { SignedIn }
import server/marks
import server/members_sql
import server/owned
import server/row_ids
import server/tables { Admits, OfTenant }
import server/verbs
import ./holds

// ## Callers

pub type Role = viewer | editor | owner
pub Role is Json
pub Role is Row

data Membership is Row { role: Role }
type Seats = tables.Seats<Membership>

// A role includes those before it.
fn Role.includes(self, other: Role) -> Bool { Int(self) >= Int(other) }

fn check_role(role: Role, least: Role) {
  if not role.includes(least) { fail error.forbidden() }
}

// A caller's `checks` name the roles that it refuses, so that `stet review` notices if a route lets
// one more in.
pub fn checks_for(least: Role) -> List<Str> {
  ["member"] + Role.all.filter(role => not role.includes(least)).map(role => role.name)
}

pub data InProject { project: Text }

// A caller who has at least this role in the project. It shares its `admit` with `verbs.Caller`, so
// a write that has waited can be admitted in its transaction, just as a route would admit it.
pub trait ProjectCaller {
  const least_role: Role
  admit(take by: SignedIn<Text>, given: InProject, edit tx: Tx) -> Self
    fails error.Error allowing marks.InTx
}

// Refuses whoever a ProjectCaller's `admit` would, in one statement and with no transaction.
pub fn check_has_role(caller: SignedIn<Text>, project_id: Str, least: Role) {
  (_, membership) = Seats.admit(caller.owner(), project_id)
  check_role(membership.role, least)
}

// Fails with 404 unless the caller is in the project. In a change, it also locks the project.
fn find_seat(edit tx: Tx, caller: SignedIn<Text>, project_id: Str) -> (owned.Tenant, Membership) {
  claim succeeds == Admits.admit_in<Seats> returned _
  claim before Admits.admit_in<Seats>(_, member, id, lock) {
    stands_for(member, caller) and id == project_id and lock is none
  }

  Seats.admit_in(edit tx, caller.owner(), project_id)
}

spec fn stands_for(member: auth.Owner, caller: SignedIn<Text>) -> Bool {
  any SignedIn<Text>.owner(asked) returned owner { asked.id == caller.id and owner.id == member.id }
}

// A member of the project in the path. Anyone else gets 404, as if it didn't exist. In a change,
// admitting them also locks the project, so its writes take turns.
pub check Member { caller: SignedIn<Text>, project: owned.Tenant, role: Role }

pub Member is verbs.Caller<Text>, ProjectCaller {
  least_role = :viewer
  checks = checks_for(Member.least_role)

  fn admit(take by: SignedIn<Text>, given: InProject, edit tx: Tx) -> Member {
    (project, membership) = find_seat(edit tx, by, given.project)
    Member { caller: by, project, role: membership.role }
  }
}

// Whether the database has been asked about the caller's membership of this project, and found one.
pub spec fn Member.was_admitted(self) -> Bool {
  any find_seat(_, _, _) returned seat { seat.0.id == @project.id }
}

fn Member.check_is_owner(self) { check_role(@role, :owner) }

// Someone who may change the project's runs and observations. If they're admitted in a change, the
// project is locked until it commits.
pub check Uploader { caller: SignedIn<Text>, project: owned.Tenant }

pub Uploader is verbs.Caller<Text>, ProjectCaller {
  least_role = :editor
  checks = checks_for(Uploader.least_role)

  fn admit(take by: SignedIn<Text>, given: InProject, edit tx: Tx) -> Uploader {
    (project, membership) = find_seat(edit tx, by, given.project)
    check_role(membership.role, Uploader.least_role)
    Uploader { caller: by, project }
  }
}

// Whether the caller has been found to be an editor or an owner of this project.
pub spec fn Uploader.was_admitted(self) -> Bool {
  by_session = any find_seat(_, _, _) returned seat {
    seat.0.id == @project.id and seat.1.role is :editor | :owner
  }

  by_session_or_key = any api_keys_sql.tenant<Membership>(_, _, _) returned seat {
    seat.0.id == @project.id and seat.1.role is :editor | :owner
  }

  by_session or by_session_or_key
}

// Ask this inside a change, where `find_seat` takes the lock itself.
pub spec fn Uploader.holds_lock(self) -> Bool {
  by_admission = any find_seat(_, _, _) returned seat { seat.0.id == @project.id }
  by_hand = any Tx.lock<auth.TenantMarker>(_, locked) returned _ { locked.id == @project.id }
  by_admission or by_hand
}

pub const upload_scope: Str = "upload"

// A session or a key that may upload. It reaches no rows until it has locked the project.
pub check UploadSender { caller: SignedIn<Text>, project: owned.Tenant }

// A key's project can't be looked up in a transaction, but each statement checks the membership
// again.
pub fn admit_upload(caller: SignedIn<Text>, project_id: Str) -> UploadSender {
  (project, membership) = api_keys_sql.tenant<Membership>(caller, project_id, upload_scope)
  check_role(membership.role, Uploader.least_role)
  UploadSender { caller, project }
}

pub fn UploadSender.project_id(self) -> Str { @project.id }

pub fn UploadSender.lock_project(self, edit tx: Tx) -> Uploader {
  tx.lock(@project)
  Uploader { caller: @caller, project: @project }
}

// An owner of the project, who may manage its upload keys.
pub check KeyKeeper { pub readonly caller: SignedIn<Text>, pub readonly project: owned.Tenant }

pub KeyKeeper is verbs.Caller<Text>, ProjectCaller {
  least_role = :owner
  checks = checks_for(KeyKeeper.least_role)

  fn admit(take by: SignedIn<Text>, given: InProject, edit tx: Tx) -> KeyKeeper {
    (project, membership) = find_seat(edit tx, by, given.project)
    check_role(membership.role, KeyKeeper.least_role)
    KeyKeeper { caller: by, project }
  }
}

// ## Projects

pub type Projects {}

Projects is tables.OfTenant {
  name = "project"
  tenant_column = "id"
}

pub Projects is row_ids.Table {
  Key = Text
  fn column() -> row_ids.Column { Projects.whole().ids_in("id") }
}

// Makes a tenant that the caller owns, and returns the place for its row.
pub fn new_project(edit tx: Tx, caller: SignedIn<Text>) -> sql.Writable<Projects> {
  Projects.writable(owned.create_tenant(edit tx, caller.owner(), Role.owner.name))
}

pub fn projects_of(caller: SignedIn<Text>) -> sql.Rows<Projects> {
  Projects.readable_in(Seats.tenants_of(caller.owner()))
}

pub fn Member.readable_project(self) -> sql.Rows<Projects> { Projects.readable(@project) }
pub fn Uploader.readable_project(self) -> sql.Rows<Projects> { Projects.readable(@project) }

// The project's other rows go with it, by their foreign keys.
pub fn Member.delete_project(self, edit tx: Tx) {
  @check_is_owner()
  tx.must_change("delete from {Projects.writable(@project)}")
  members_sql.remove_tenant(edit tx, @project)
}

// ## Collaborators

pub data Collaborator is Json, Row { id: Text, name: Text, role: Role }

pub fn Member.collaborators(self) -> sql.Rows<Collaborator> {
  """
    select account.id, account.name, seat.role from {Seats.readable(@project)} seat
    join {members_sql.member_names()} account on account.id = seat.who
    """
}

pub fn Member.set_role(self, edit tx: Tx, account_id: Str, role: Role) {
  @check_is_owner()
  tx.execute("""
    insert into {Seats.writable(@project)} (who, role) values ({account_id}, {role})
    on conflict (tenant, who) do update set role = excluded.role
    """)
}

// An owner may remove anyone, and anyone may leave.
pub fn Member.remove(self, edit tx: Tx, account_id: Str) {
  if account_id != @caller.id { @check_is_owner() }
  tx.must_change("delete from {Seats.writable(@project)} where who = {account_id}")
}

// ## A project's data
// Only an Uploader or the background work can write it.

pub type Observations {}

Observations is tables.OfTenant {
  name = "observations"
  tenant_column = "project"
}

pub fn Uploader.observations(self) -> sql.Writable<Observations> { Observations.writable(@project) }
pub fn Member.observations(self) -> sql.Rows<Observations> { Observations.readable(@project) }

pub type Runs {}

Runs is tables.OfTenant {
  name = "run"
  tenant_column = "project"
  outlives = ["variable"]  // A run may be pushed before its variable has observations.

  // A correction is made from these, and is only made again for new observations or seasons.
  fixed = ["variable", "training_dates", "training_amounts", "future_dates", "future_amounts"]
}

pub fn Uploader.runs(self) -> sql.Writable<Runs> { Runs.writable(@project) }
pub fn Member.runs(self) -> sql.Rows<Runs> { Runs.readable(@project) }

pub fn runs_of(caller: SignedIn<Text>) -> sql.Rows<Runs> {
  claim before Admits.tenants_of<Seats>(member) { stands_for(member, caller) }
  claim if succeeds {
    any OfTenant.readable_in<Runs>(_) returned rows { identical(rows, result) }
  }

  Runs.readable_in(Seats.tenants_of(caller.owner()))
}

// The runs that they may copy. A key only reaches its own project, whichever its creator is in.
pub fn Uploader.originals(self) -> sql.Rows<Runs> {
  claim before runs_of(asked) {
    asked.id == @caller.id and api_keys_sql.caller_key_id(asked) is none
  }

  claim before Uploader.runs(own) { own.project.id == @project.id }

  if api_keys_sql.caller_key_id(@caller) is none { runs_of(@caller) } else { @runs().read_only() }
}

// ## The background work
// It has no caller. It finds every project's pending runs, and is given each run's own project.

pub fn runs_for_job(project: owned.Tenant) -> sql.Writable<Runs> { Runs.writable(project) }

pub fn observations_for_job(project: owned.Tenant) -> sql.Rows<Observations> {
  Observations.readable(project)
}

// A held project's are left until it's free, since its change may have them locked.
pub fn pending_runs() -> owned.Due<Runs, auth.TenantMarker> {
  Runs.whole().due_when("status = 'pending' and {holds.passes_gate<Runs>()}")
}
