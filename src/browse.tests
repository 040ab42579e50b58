import keys { FakeKeys }
import server/scenarios { Reply, TestClient }
import ./scenes { add_project, add_run, becomes_corrected, join, new_run, push, with_server }

with scenarios, Keys, KeyChecks = FakeKeys.with_keys([("DATABASE_URL", "".bytes)])

fn models(reply: Reply) -> List<Text> {
  List.filled_by(reply.int_at("items.size"), at => reply.text_at("items.{at}.model"))
}

fn search(client: TestClient, filter: Str) -> Reply {
  client.get("/runs?filter={filter.percent_encode()}")
}

test "runs are sorted, filtered and paged by model, scenario and status" {
  with_server(() => {
    ann = join("ann")
    project = add_project(ann)
    _ = push(ann, project, [new_run("C", "ssp126"), new_run("A", "ssp585")])
    _ = scenes.observe(ann, project, [1], "pr")
    expect becomes_corrected(ann, add_run(ann, project, new_run("B", "ssp585", "pr")))

    expect models(ann.get("/runs")) == ["A", "B", "C"]
    expect models(ann.get("/runs?sort=scenario,-model")) == ["C", "B", "A"]
    expect models(ann.get("/runs?sort=-status,model")) == ["B", "A", "C"]
    expect models(search(ann, `scenario = "ssp585" and status != "corrected"`)) == ["A"]
    expect search(ann, `model in ("A", "C")`).int_at("total") == 2
    expect search(ann, "revision = 0").status() == 400
    expect ann.get("/runs?sort=colour").status() == 400

    first = ann.get("/runs?limit=2")
    second = ann.get("/runs?limit=2&after={first.text_at("next")}")
    expect models(first) == ["A", "B"] and models(second) == ["C"]
    expect first.int_at("total") == 3 and second.int_at("total") == 3
  })
}

test "a query shows and counts only the runs of projects that the caller is in now" {
  with_server(() => {
    (ann, bo) = (join("ann"), join("bo"))
    (hers, his) = (add_project(ann), add_project(bo))
    _ = push(ann, hers, [new_run("A1"), new_run("A2")])
    _ = push(bo, his, [new_run("B")])

    her_id = ann.get(hers).text_at("id")
    for filter in ["true", "model = 'B' or model = 'A1'", "model = 'B' or project = '{her_id}'"] {
      found = search(bo, filter)
      expect models(found) == ["B"] and found.int_at("total") == 1
    }

    expect bo.get("{hers}/runs").status() == 404

    _ = scenes.set_role(ann, hers, "bo", "viewer")
    expect models(bo.get("/runs")) == ["A1", "A2", "B"]
    expect bo.get("{hers}/runs").int_at("total") == 2
    cursor = bo.get("/runs?limit=1").text_at("next")

    expect ann.delete(scenes.member_path(ann, hers, 1)).status() == 204
    rest = bo.get("/runs?after={cursor}")
    expect models(rest) == ["B"] and rest.int_at("total") == 1
  })
}
