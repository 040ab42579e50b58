// Helpers for the tests of held projects: every kind of write to one, and a way to keep it held.
import settings
import system
import tasks
import server/db
import server/scenarios { Reply, TestClient, wait }
import server/test_db
import ./scenes { add_project, add_run, join, new_run, observe, push }

// ## Writes

pub type Write =
  | observe
  | push
  | copy_run
  | choose_seasons
  | delete_run
  | set_role
  | remove_member
  | add_key
  | revoke_key
  | delete_project

// The writes that hold a project, since they may change all of its runs.
pub type LongChange = Write where it is :observe | :choose_seasons | :delete_project
pub const long_changes: List<LongChange> = [:observe, :choose_seasons, :delete_project]

pub fn send_long(client: TestClient, project: Str, change: LongChange) -> Reply {
  match change {
    :observe => observe(client, project, [9, 22, 41])
    :choose_seasons => scenes.set_seasons(client, project, scenes.twelve_seasons)
    :delete_project => client.delete(project)
    else => panic("it's a long change")
  }
}

// The status of a write, and of the same one when it's sent again.
pub table statuses(write: Write) -> (Int, Int) {
  :observe or :choose_seasons or :set_role => (204, 204)
  :push or :copy_run                       => (201, 409)
  :add_key                                 => (201, 201)
  _                                        => (204, 404)
}

// A project with a bulk, and the paths of some other things in it.
pub data Lab {
  owner: TestClient,
  name: Text = "ann",
  project: Text,
  run: Text,
  source: Text,    // Another project of the owner's,
  original: Text,  // and a run in that.
  member: Text,
  key: Text,
}

pub fn Lab.new() -> Lab {
  (owner, _) = (join("ann").with_timeout(10m), join("cy"))
  Lab.of(owner)
}

// Returns another lab of the same owner's, with projects of its own.
pub fn Lab.twin(self) -> Lab { Lab.of(@owner) }

fn Lab.of(owner: TestClient) -> Lab {
  project = add_project(owner)
  _ = observe(owner, project, [1])
  _ = add_run(owner, project, new_run("bulk"))
  _ = scenes.set_role(owner, project, "cy", "viewer")
  source = add_project(owner)
  Lab {
    run: add_run(owner, project, new_run("other")),
    original: add_run(owner, source, new_run("original")),
    member: scenes.member_path(owner, project, 1),
    key: "{project}/keys/{scenes.request_key(owner, project, "ann").text_at("id")}",
    owner,
    project,
    source,
  }
}

// Returns the same lab, whose writes are sent by a new owner.
pub fn Lab.with_new_owner(self, name: Str) -> Lab {
  owner = join(name).with_timeout(10m)
  for project in [@project, @source] { _ = scenes.set_role(@owner, project, name, "owner") }
  Lab { ..self, owner, name }
}

// Returns the reply's status.
pub fn Lab.send(self, write: Write) -> Int { @reply_to(write).status() }

pub fn Lab.reply_to(self, write: Write) -> Reply {
  match write {
    :observe | :choose_seasons | :delete_project => send_long(@owner, @project, write)
    :push => push(@owner, @project, [new_run("new")])
    :copy_run => scenes.copy_run(@owner, @original, @project)
    :delete_run => @owner.delete(@run)
    :set_role => scenes.set_role(@owner, @project, "cy", "editor")
    :remove_member => @owner.delete(@member)
    :add_key => scenes.request_key(@owner, @project, @name)
    :revoke_key => @owner.delete(@key)
  }
}

pub fn is_busy(reply: Reply) -> Bool { reply.status() == 503 and reply.contains("project_busy") }

pub fn time_of(call: fn()) -> Duration {
  began = Clock.now()
  call()
  Clock.now() - began
}

pub fn expect_at_once(status: Int, send: fn() -> Reply) {
  expect time_of(() => expect send().status() == status) < 2s
}

// ## Holding a project

// Runs `meanwhile` a second into this change, which can't finish until the lock below ends.
pub fn Lab.while_held(
  self,
  change: LongChange,
  time: Duration,
  model: Str = "bulk",
  lag: Duration? = none,
  meanwhile: concurrent fn(),
) {
  while_locked(time, model, lag, () => {
    _ = tasks.all(
      () => delayed(1s, () => expect @send(change) == 204),
      () => delayed(2s, meanwhile),
    )
  })
}

// A statement takes none of a test's time, so this stands in for the bulk of a large project. As
// `scene` begins, it locks every run of this model for `time`. A `lag` also slows each call to the
// database for that long, as a large change would.
pub fn while_locked(
  time: Duration,
  model: Str = "bulk",
  lag: Duration? = none,
  scene: concurrent fn(),
) {
  _ = tasks.all(() => {
    if lag is some(delay) { scenarios.set_peer("sql", :slow(delay)) }
    lock_runs(model, time)
    if lag is not none { scenarios.set_peer("sql", :ok) }
  }, scene)
}

fn lock_runs(model: Str, time: Duration) {
  with db.Pool = db.new_pool(), db.Db = read_committed_database() {
    db.transaction_no_retry(tx => {
      _ = tx.execute_and_count(db.unchecked("select 1 from run where model = {model} for update"))
      until = Clock.now() + time
      while Clock.now() < until {
        wait(min(until - Clock.now(), 1s))
        _ = tx.one<Int>("select 1")  // An idle transaction would be ended.
      }
    })
  }
}

// `test_db.of_scene` is serializable, so it would fail to lock a run that was just being corrected.
fn read_committed_database() -> db.Database {
  url = settings.parse_postgres(system.any_setting(test_db.url)) else panic("it's an address")
  db.open(url, db.all_read_committed())
}

pub fn delayed(delay: Duration, step: fn()) {
  wait(delay)
  step()
}
