// Projects whose changes take a long time.
import keys { FakeKeys }
import tasks
import server/db
import server/scenarios { wait }
import server/test_db
import ./scenes {
  add_project, add_run, becomes_corrected, join, new_run, observe, push, with_server,
}

with scenarios, Keys, KeyChecks = FakeKeys.with_keys([("DATABASE_URL", "".bytes)])

// A statement takes none of a test's time, so this stands in for the bulk of a large project: a
// change to the run named "bulk" can't finish until `time` has passed. A transaction can't sleep,
// so this slows the database and keeps it busy.
fn hold_bulk(time: Duration) {
  scenarios.set_peer("sql", :slow(50ms))
  with db.Pool = db.new_pool(), db.Db = test_db.of_scene() {
    db.transaction(tx => {
      tx.execute(db.unchecked("select 1 from run where model = 'bulk' for update"))
      until = Clock.now() + time
      while Clock.now() < until { _ = tx.one<Int>("select 1") }
    })
  }

  scenarios.set_peer("sql", :ok)
}

test "scripts that wait to push to a busy project don't hold up anyone else" {
  with_server(() => {
    (ann, bo) = (join("ann"), join("bo"))
    project = add_project(ann)
    _ = add_run(ann, project, new_run("bulk"))
    _ = tasks.map_index(23, i => match i {
      0 => hold_bulk(15s)
      1 => {
        wait(1s)
        expect observe(ann, project, [1]).status() == 204
      }
      2 => {
        wait(8s)
        began = Clock.now()
        expect bo.get("/runs").status() == 200
        expect Clock.now() - began < 2s
      }
      else => {
        wait(3s)
        expect push(ann, project, [new_run("M{i}")]).status() == 201
      }
    })
  })
}
