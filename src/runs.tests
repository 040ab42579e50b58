import keys { FakeKeys }
import tasks
import server/scenarios
import server/test_db
import ./scenes { add_project, add_run, join, new_run, push, with_server }

with scenarios, Keys, KeyChecks = FakeKeys.with_keys([("DATABASE_URL", "".bytes)])

fn saved_runs() -> Int { test_db.rows("select id from run").size }

test "runs are pushed in bulk, and each can be read and deleted" {
  with_server(() => {
    ann = join("ann")
    project = add_project(ann)
    pushed = push(ann, project, [new_run("CESM2"), new_run("MIROC6", "ssp585")])
    expect pushed.status() == 201 and pushed.int_at("ids.size") == 2

    path = "{project}/runs/{pushed.text_at("ids.1")}"
    run = ann.get(path)
    expect run.text_at("model") == "MIROC6" and run.text_at("scenario") == "ssp585"
    expect run.json_at("period") == `{"first":2041,"last":2070}`
    expect ann.delete(path).status() == 204
    expect ann.get(path).status() == 404 and saved_runs() == 1
  })
}

test "one bad run keeps its whole batch out, and the error says which" {
  with_server(() => {
    ann = join("ann")
    project = add_project(ann)
    _ = add_run(ann, project, new_run("CESM2"))
    for (bad, status, message) in [
      (new_run("CESM2"), 409, "runs[1] is already registered"),
      (new_run("MIROC6"), 409, "runs[1] is already registered"),
      (new_run("UKESM1").replace("1990", "1980"), 400, "runs[1].training.dates[0]"),
      (new_run("UKESM1").replace("2050", "2071"), 400, "runs[1].future.dates[0]"),
      (new_run("UKESM1", training: []), 400, "runs[1].training.values"),
      (new_run("UKESM1", training: [3e-10]), 400, "runs[1].training.values"),
      (new_run("UKESM1", future: [3e-10]), 400, "runs[1].future.values"),
      (new_run("UKESM1", training: [-9999]), 400, "runs[1].training.values[0]"),
      (
        new_run("UKESM1", future: [15, -9999]).replace("-9999", "-9999.0"),
        400,
        "runs[1].future.values[1]",
      ),
    ] {
      refused = push(ann, project, [new_run("MIROC6"), bad])
      expect refused.status() == status and refused.contains(message)
      expect saved_runs() == 1
    }
  })
}

test "when two batches share a run, only one is saved" {
  with_server(() => {
    ann = join("ann")
    project = add_project(ann)
    batches: List<List<Text>> = [
      [new_run("A"), new_run("B")],
      [new_run("C"), new_run("B"), new_run("A")],
    ]
    statuses = tasks.map_index(2, i => push(ann, project, batches[i]).status())
    expect statuses.sorted() == [201, 409]
    expect saved_runs() == if statuses[0] == 201 { 2 } else { 3 }
  })
}

test "a push that's retried under its key is saved once, even if a reply is lost" {
  with_server(() => {
    ann = join("ann")
    (project, script) = (add_project(ann), ann.with_header("idempotency-key", "push 1"))
    batch = [new_run("CESM2"), new_run("MIROC6")]
    _ = simulate(only: [:lost_reply], () => push(script, project, batch))
    expect push(script, project, batch).status() == 201
    expect saved_runs() == 2
  })
}

test "someone who has been removed isn't shown a push's reply again" {
  with_server(() => {
    (ann, bo) = (join("ann"), join("bo").with_header("idempotency-key", "push 1"))
    project = add_project(ann)
    _ = scenes.set_role(ann, project, "bo", "editor")
    expect push(bo, project, [new_run("CESM2")]).status() == 201
    _ = ann.delete(scenes.member_path(ann, project, 1))
    expect push(bo, project, [new_run("CESM2")]).status() == 404
  })
}

test "a model, a scenario and a realization each have 1 to 100 bytes" {
  usual = each("CESM2", "ssp245", "r3")
  with_server(() => {
    ann = join("ann")
    project = add_project(ann)
    run = new_run("CESM2").replace(`"period"`, `"realization":"r3","period"`)
    longest = "é".repeat(50)
    expect push(ann, project, [run.replace(usual, longest)]).status() == 201
    expect push(ann, project, [run.replace(usual, "{longest}a")]).status() == 400
    expect push(ann, project, [run.replace(usual, "")]).status() == 400
  })
}
