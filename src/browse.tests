import keys { FakeKeys }
import server/scenarios { Reply, TestClient, wait }
import server/two_worlds
import ./scenes { add_project, add_run, becomes_corrected, join, new_run, push, with_server }

with scenarios, Keys, KeyChecks = FakeKeys.with_keys([("DATABASE_URL", "".bytes)])

fn models(reply: Reply) -> List<Text> {
  List.filled_by(reply.int_at("items.size"), at => reply.text_at("items.{at}.model"))
}

fn search(client: TestClient, filter: Str) -> Reply {
  client.get("/runs?filter={filter.percent_encode()}")
}

test "runs are sorted, filtered and paged by model, scenario and status" {
  with_server(() => {
    ann = join("ann")
    project = add_project(ann)
    _ = push(ann, project, [new_run("C", "ssp126"), new_run("A", "ssp585")])
    _ = scenes.observe(ann, project, [1], "pr")
    expect becomes_corrected(ann, add_run(ann, project, new_run("B", "ssp585", "pr")))

    expect models(ann.get("/runs")) == ["A", "B", "C"]
    expect models(ann.get("/runs?sort=scenario,-model")) == ["C", "B", "A"]
    expect models(ann.get("/runs?sort=-status,model")) == ["B", "A", "C"]
    expect models(search(ann, `scenario = "ssp585" and status != "corrected"`)) == ["A"]
    expect search(ann, `model in ("A", "C")`).int_at("total") == 2
    expect search(ann, "revision = 0").status() == 400
    expect ann.get("/runs?sort=colour").status() == 400

    first = ann.get("/runs?limit=2")
    second = ann.get("/runs?limit=2&after={first.text_at("next")}")
    expect models(first) == ["A", "B"] and models(second) == ["C"]
    expect first.int_at("total") == 3 and second.int_at("total") == 3
  })
}

// Returns each run's realization and first year.
fn realizations(reply: Reply) -> List<Text> {
  List.filled_by(reply.int_at("items.size"), at => {
    "{reply.text_at("items.{at}.realization")} {reply.int_at("items.{at}.period.first")}"
  })
}

test "one model's runs are sorted and filtered by realization and period" {
  with_server(() => {
    ann = join("ann")
    project = add_project(ann)
    _ = scenes.observe(ann, project, [8, 21, 40])
    for (realization, first) in [("r2", 2041), ("r1", 2071), ("r10", 2041), ("r1", 2041)] {
      run = new_run("CESM2", future: [15, 35])
        .replace(`"period"`, "\"realization\":\"{realization}\",\"period\"")
        .replace("2041", "{first}")
        .replace("2050", "{first}")
        .replace("2070", "{first + 29}")
      _ = add_run(ann, project, run)
    }

    expect realizations(ann.get("/runs")) == ["r1 2041", "r1 2071", "r10 2041", "r2 2041"]
    expect realizations(ann.get("/runs?sort=-last_year,-realization"))
      == ["r1 2071", "r2 2041", "r10 2041", "r1 2041"]
    expect search(ann, `realization = "r1" and first_year > 2041`).int_at("total") == 1
    for limit in [0, 101] { expect ann.get("/runs?limit={limit}").status() == 400 }
  })
}

test "a query shows and counts only the runs of projects that the caller is in now" {
  with_server(() => {
    (ann, bo) = (join("ann"), join("bo"))
    (hers, his) = (add_project(ann), add_project(bo))
    _ = push(ann, hers, [new_run("A1"), new_run("A2")])
    _ = push(bo, his, [new_run("B")])

    her_id = ann.get(hers).text_at("id")
    for filter in ["true", "model = 'B' or model = 'A1'", "model = 'B' or project = '{her_id}'"] {
      found = search(bo, filter)
      expect models(found) == ["B"] and found.int_at("total") == 1
    }

    expect bo.get("{hers}/runs").status() == 404

    _ = scenes.set_role(ann, hers, "bo", "viewer")
    expect models(bo.get("/runs")) == ["A1", "A2", "B"]
    expect bo.get("{hers}/runs").int_at("total") == 2
    cursor = bo.get("/runs?limit=1").text_at("next")

    expect ann.delete(scenes.member_path(ann, hers, 1)).status() == 204
    rest = bo.get("/runs?after={cursor}")
    expect models(rest) == ["B"] and rest.int_at("total") == 1
  })
}

// Bo has a project of his own, and has been removed from Ann's. Each word of each reply is tried in
// each input, so the samples are constant: 101 different percentiles would take over ten minutes.
test "no reply, count or refusal tells an outsider whether a project has a run" {
  set_time_limit(10m)
  two_worlds.run(with_server, worlds => {
    (ann, bo) = (join("ann"), join("bo"))
    (hers, his) = (add_project(ann), add_project(bo))
    _ = scenes.set_role(ann, hers, "bo", "owner")
    _ = ann.delete(scenes.member_path(ann, hers, 1))
    _ = scenes.observe(ann, hers, [11])
    _ = push(bo, his, [new_run("A")])

    pushed = worlds.secretly(owner: ann, outsiders: [bo], () => {
      push(ann, hers, [new_run("B", training: [10])])
    })

    wait(2s)
    id = pushed.text_at("ids.0")
    for project in [hers, his] { _ = scenes.copy_run(bo, "{hers}/runs/{id}", project) }
    for project in [hers, his] { _ = push(bo, project, [new_run("B")]) }
    for project in [hers, his] { _ = scenes.set_seasons(bo, project, scenes.twelve_seasons) }
    for project in [hers, his] { _ = bo.delete("{project}/runs/{id}") }
    for filter in ["model = 'B'", "status = 'corrected'", "not id = '{id}'"] {
      worlds.also_get(
        ["/runs", "{his}/runs"].map(runs => "{runs}?limit=1&filter={filter.percent_encode()}")
      )
    }
  })
}

// ## The server against a plain list

type Person = ann | bo | cy
type Place = alps | andes  // Ann creates the first, and Bo the second.
type Grant = viewer | editor | removed
type Action = push(Person, Place) | delete_oldest(Person, Place) | grant(Person, Place, Grant)
type Actions = List<Action> where it.size <= 12

data ModelRun { place: Place, model: Text, id: Text }

// The creators aren't in `grants`, and stay owners.
data Model { grants: Map<(Person, Place), Grant> = Map(), runs: List<ModelRun> = [] }

fn is_creator(who: Person, place: Place) -> Bool { Int(who) == Int(place) }

fn Model.standing(self, who: Person, place: Place) -> Grant {
  if is_creator(who, place) { :editor } else { @grants.get((who, place)) else :removed }
}

fn Model.status_of_write(self, who: Person, place: Place, success: Int) -> Int {
  match @standing(who, place) {
    :editor => success
    :viewer => 403
    :removed => 404
  }
}

fn expect_listing(reply: Reply, runs: [ModelRun]) {
  expect models(reply) == runs.map(run => run.model) and reply.int_at("total") == runs.size
}

fn Model.expect_seen(self, who: Person, client: TestClient, projects: [Text]) {
  visible = @runs.filter(run => @standing(who, run.place) is not :removed)
  expect_listing(client.get("/runs"), visible)
  for place in Place.all {
    listed = client.get("{projects[Int(place)]}/runs")
    if @standing(who, place) is :removed {
      expect listed.status() == 404
    } else {
      expect_listing(listed, visible.filter(run => run.place == place))
    }

    // A run's id only works under its own project's path.
    if @runs.last() is some(run) {
      status = client.get("{projects[Int(place)]}/runs/{run.id}").status()
      expect status == if run.place == place and visible.has(run) { 200 } else { 404 }
    }
  }
}

test "everyone is shown and counted just the runs of the projects that they're in" (
  actions: Actions,
) {
  set_time_limit(5m)
  with_server(() => {
    clients = Person.all.map(who => join(who.name))
    projects = Place.all.map(place => add_project(clients[Int(place)]))
    var model = Model {}
    for step, action in [Action.push(:ann, :alps), :push(:bo, :andes)] + actions {
      match action {
        :push(who, place) => {
          name = "M{step.zero_pad(2)}"
          reply = push(clients[Int(who)], projects[Int(place)], [new_run(name)])
          expect reply.status() == model.status_of_write(who, place, 201)
          if reply.status() == 201 {
            model.runs.push(ModelRun { place, model: name, id: reply.text_at("ids.0") })
          }
        }
        :delete_oldest(who, place) => if model.runs.find_where(run => run.place == place)
            is some(at) {
          status =
            clients[Int(who)].delete("{projects[Int(place)]}/runs/{model.runs[at].id}").status()
          expect status == model.status_of_write(who, place, 204)
          if status == 204 { model.runs.remove(at) }
        }
        :grant(who, place, grant) => if not is_creator(who, place) {
          set_grant(clients[Int(place)], projects[Int(place)], who, grant)
          model.grants[(who, place)] = grant
        }
      }

      for who in Person.all { model.expect_seen(who, clients[Int(who)], projects) }
    }
  })
}

fn set_grant(owner: TestClient, project: Str, who: Person, grant: Grant) {
  if grant is not :removed {
    expect scenes.set_role(owner, project, who.name, grant.name).status() == 204
    return
  }

  members = owner.get("{project}/members")
  for at in 0..members.int_at("items.size") {
    if members.text_at("items.{at}.name") == who.name {
      expect owner.delete(scenes.member_path(owner, project, at)).status() == 204
    }
  }
}
