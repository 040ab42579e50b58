// Helpers for the tests of busy projects: a way to hold one, and every kind of write to it.
import settings
import system
import server/db
import server/scenarios { Reply, TestClient, wait }
import server/test_db
import ./scenes { add_project, add_run, join, new_run, observe, push }

// A statement takes none of a test's time, so this stands in for the bulk of a large project: a
// change to the run named "bulk" can't finish until `time` has passed. A transaction can't sleep,
// so this slows the database and keeps it busy.
pub fn hold_bulk(time: Duration) {
  scenarios.set_peer("sql", :slow(time / 300))
  with db.Pool = db.new_pool(), db.Db = test_db.of_scene() {
    db.transaction(tx => {
      tx.execute(db.unchecked("select 1 from run where model = 'bulk' for update"))
      until = Clock.now() + time
      while Clock.now() < until { _ = tx.one<Int>("select 1") }
    })
  }

  scenarios.set_peer("sql", :ok)
}

// Like `hold_bulk`, but leaves the database as quick as ever, so that others' waits can be timed.
pub fn hold_quietly(time: Duration, model: Str = "bulk") {
  with db.Pool = db.new_pool(), db.Db = read_committed_database() {
    db.transaction_no_retry(tx => {
      _ = tx.execute_and_count(db.unchecked("select 1 from run where model = {model} for update"))
      until = Clock.now() + time
      while Clock.now() < until {
        wait(1s)
        _ = tx.one<Int>("select 1")
      }
    })
  }
}

// `test_db.of_scene` is serializable, so it would fail to lock a run that was just being corrected.
fn read_committed_database() -> db.Database {
  url = settings.parse_postgres(system.any_setting(test_db.url)) else panic("it's an address")
  db.open(url, db.all_read_committed())
}

pub fn time_of(call: fn()) -> Duration {
  began = Clock.now()
  call()
  Clock.now() - began
}

pub type Write =
  | observe
  | push
  | copy_run
  | choose_seasons
  | delete_run
  | set_role
  | remove_member
  | add_key
  | revoke_key
  | delete_project

// The writes that hold a project, since they may change all of its runs.
pub const long_changes: List<Write> = [:observe, :choose_seasons, :delete_project]

// The status of a write, and of the same one when it's sent again.
pub table statuses(write: Write) -> (Int, Int) {
  :observe or :choose_seasons or :set_role => (204, 204)
  :push or :copy_run                       => (201, 409)
  :add_key                                 => (201, 201)
  _                                        => (204, 404)
}

// A project with a bulk, and the paths of some other things in it.
pub data Lab {
  owner: TestClient,
  name: Text = "ann",
  project: Text,
  run: Text,
  source: Text,    // Another project of the owner's,
  original: Text,  // and a run in that.
  member: Text,
  key: Text,
}

pub fn Lab.new() -> Lab {
  (owner, _) = (join("ann").with_timeout(10m), join("cy"))
  Lab.of(owner)
}

// Returns another lab of the same owner's, with projects of its own.
pub fn Lab.twin(self) -> Lab { Lab.of(@owner) }

fn Lab.of(owner: TestClient) -> Lab {
  project = add_project(owner)
  _ = observe(owner, project, [1])
  _ = add_run(owner, project, new_run("bulk"))
  _ = scenes.set_role(owner, project, "cy", "viewer")
  source = add_project(owner)
  Lab {
    run: add_run(owner, project, new_run("other")),
    original: add_run(owner, source, new_run("original")),
    member: scenes.member_path(owner, project, 1),
    key: "{project}/keys/{scenes.request_key(owner, project, "ann").text_at("id")}",
    owner,
    project,
    source,
  }
}

// Returns the same lab, whose writes are sent by a new owner.
pub fn Lab.with_new_owner(self, name: Str) -> Lab {
  owner = join(name).with_timeout(10m)
  for project in [@project, @source] { _ = scenes.set_role(@owner, project, name, "owner") }
  Lab { ..self, owner, name }
}

// Returns the reply's status.
pub fn Lab.send(self, write: Write) -> Int { @reply_to(write).status() }

pub fn Lab.reply_to(self, write: Write) -> Reply {
  match write {
    :observe => observe(@owner, @project, [1])
    :push => push(@owner, @project, [new_run("new")])
    :copy_run => scenes.copy_run(@owner, @original, @project)
    :choose_seasons => scenes.set_seasons(@owner, @project, scenes.twelve_seasons)
    :delete_run => @owner.delete(@run)
    :set_role => scenes.set_role(@owner, @project, "cy", "editor")
    :remove_member => @owner.delete(@member)
    :add_key => scenes.request_key(@owner, @project, @name)
    :revoke_key => @owner.delete(@key)
    :delete_project => @owner.delete(@project)
  }
}

pub fn is_busy(reply: Reply) -> Bool { reply.status() == 503 and reply.contains("project_busy") }
