import keys { FakeKeys }
import tasks
import server/owned
import server/scenarios { Reply, TestClient, wait }
import server/tables
import server/test_db
import ./scenes {
  add_project, add_run, becomes_corrected, join, new_run, observe, push, with_server,
}

with scenarios, Keys, KeyChecks = FakeKeys.with_keys([("DATABASE_URL", "".bytes)])

// The first value of each run that's corrected. `new_run`'s is 25, and it's trained on 10 to 30.
fn saved_results() -> List<Text> {
  test_db.rows("select corrected_amounts[1]::float8 from run where status = 'corrected'")
    .map(columns => columns[0] else panic("a corrected run has amounts"))
}

test "a run waits for its own project's observations of its own variable" {
  with_server(() => {
    ann = join("ann")
    (project, other) = (add_project(ann), add_project(ann))
    early = add_run(ann, project, new_run("CESM2"))
    _ = observe(ann, project, [0, 1], "pr")
    _ = observe(ann, other, [0, 1])
    wait(5s)
    expect ann.get(early).text_at("status") == "awaiting_observations"

    _ = observe(ann, project, [11, 21, 31])
    late = add_run(ann, project, new_run("MIROC6"))
    expect becomes_corrected(ann, early) and becomes_corrected(ann, late)
    expect saved_results() == ["26", "26"]
  })
}

test "the case of a variable's name matters" {
  with_server(() => {
    ann = join("ann")
    project = add_project(ann)
    _ = observe(ann, project, [8, 21, 40], "tas")
    path = add_run(ann, project, new_run("CESM2", variable: "TAS"))
    wait(5s)
    expect ann.get(path).text_at("status") == "awaiting_observations"
  })
}

test "new observations discard a correction at once, and it's made again" {
  with_server(() => {
    ann = join("ann")
    project = add_project(ann)
    _ = observe(ann, project, [11, 21, 31])
    path = add_run(ann, project, new_run("CESM2"))
    expect becomes_corrected(ann, path)

    _ = observe(ann, project, [12, 22, 32])
    expect not saved_results().has("26")
    expect becomes_corrected(ann, path) and saved_results() == ["27"]
  })
}

test "a correction isn't saved if its observations were replaced while it was worked out" {
  with_server(() => {
    ann = join("ann")
    project = add_project(ann)
    _ = observe(ann, project, [11, 21, 31])
    path = add_run(ann, project, new_run("CESM2"))
    with db.Pool = db.new_pool(), db.Db = test_db.of_scene() {
      tenant = row.required(owned.owner_by_row(AnyRuns.whole(), "model", "CESM2"))
      worker = Worker { project: copy tenant }
      inputs = db.transaction(tx => {
        read_inputs(worker, edit tx, only_run(tenant, edit tx), _was_cut_short: false)
      }) else panic("a pending run has inputs")

      _ = observe(ann, project, [12, 22, 32])
      db.transaction(tx => save(worker, edit tx, only_run(tenant, edit tx), correct(inputs)))
    }

    expect becomes_corrected(ann, path) and saved_results() == ["27"]
  })
}

type AnyRuns {}

AnyRuns is tables.OfTenant {
  name = "run"
  tenant_column = "project"
}

fn only_run(project: Tenant, edit tx: Tx) -> PendingRun {
  row.required(tx.one<PendingRun>("select id, revision from {access.runs_for_job(project)}"))
}

test "when replacements race a push and the background work, every run ends up from the last one" {
  delay = 100ms * each(0..16)  // The database is slowed, so some of these fall inside a correction.
  with_server(() => {
    ann = join("ann")
    project = add_project(ann)
    _ = observe(ann, project, [11, 21, 31])
    early = add_run(ann, project, new_run("A"))
    scenarios.set_peer("sql", :slow(20ms))
    since = scenarios.checkpoint()
    replies = tasks.map_index(3, i => match i {
      0 => observe(ann, project, [12, 22, 32])
      1 => {
        wait(delay)
        observe(ann, project, [13, 23, 33])
      }
      else => push(ann, project, [new_run("B")])
    })

    expect replies.map(reply => reply.status()) == [204, 204, 201]
    late = "{project}/runs/{replies[2].text_at("ids.0")}"
    expect becomes_corrected(ann, early) and becomes_corrected(ann, late)
    is_second_last = test_db.rows("select 1 from observations where amounts[1] = 13").size == 1
    expect saved_results() == if is_second_last { ["28", "28"] } else { ["27", "27"] }
    expect not since.was_logged("will be retried")  // The database had no stale result to refuse.
  })
}

test "whatever fails, a run and observations that arrive together end in a correction" {
  set_time_limit(5m)
  with_server(() => {
    ann = join("ann")
    project = add_project(ann)
    simulate(() => {
      _ = tasks.map_index(2, i => upload(ann, project, i))
      wait(1s)
    })

    // A call may have been cut off, so it's sent again. Its key stops it from being done twice.
    expect upload(ann, project, 0).status() == 204
    id = upload(ann, project, 1).text_at("ids.0")
    expect becomes_corrected(ann, "{project}/runs/{id}") and saved_results() == ["26"]
  })
}

fn upload(client: TestClient, project: Str, which: Int) -> Reply {
  keyed = client.with_header("idempotency-key", "upload {which}")
  if which == 0 {
    observe(keyed, project, [11, 21, 31])
  } else {
    push(keyed, project, [new_run("A")])
  }
}
