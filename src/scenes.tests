// Helpers for the tests that run the real server beside an empty database.
import json
import server/db { Schema }
import server/scenarios { Reply, TestClient, anonymous, as_user, becomes_true }
import server/test_db
import ./database
import ./main

pub fn with_server(scene: fn()) { test_db.run(main.main, database.Migrations.steps, scene) }

fn password_of(name: Str) -> Text { "{name}'s long password" }

pub fn login(name: Str) -> Text {
  json.object().put("name", name).put("password", password_of(name)).finish()
}

pub fn join(name: Str) -> TestClient {
  as_user(name).with_login(anonymous().post("/join", login(name)))
}

pub const new_project: Str = `{"name":"Alps","training_years":{"first":1981,"last":2010}}`

// Returns the project's path.
pub fn add_project(owner: TestClient) -> Text {
  "/projects/{owner.post("/projects", new_project).text_at("id")}"
}

// Like `add_project`, with these training years.
pub fn add_project_for(owner: TestClient, first: Int, last: Int) -> Text {
  body = new_project.replace("1981", "{first}").replace("2010", "{last}")
  "/projects/{owner.post("/projects", body).text_at("id")}"
}

pub fn set_role(owner: TestClient, project: Str, name: Str, role: Str) -> Reply {
  owner.post("{project}/members", json.object().put("name", name).put("role", role).finish())
}

// Returns the path of the collaborator at this place in the project's list.
pub fn member_path(client: TestClient, project: Str, at: Int) -> Text {
  "{project}/members/{client.get("{project}/members").text_at("items.{at}.id")}"
}

pub fn series(dates: [Text], values: [F64]) -> Text {
  json.object().put("dates", dates).put("values", values).finish()
}

// Every value is dated the first day of the year.
pub fn series_in(year: Int, values: [F64]) -> Text {
  series(values.map(_ => "{year}-01-01"), values)
}

pub fn observe(client: TestClient, project: Str, values: [F64], variable: Str = "tas") -> Reply {
  client.put("{project}/observations/{variable}", series_in(1990, values))
}

pub const one_season: Str = "[[1,2,3,4,5,6,7,8,9,10,11,12]]"
pub const twelve_seasons: Str = "[[1],[2],[3],[4],[5],[6],[7],[8],[9],[10],[11],[12]]"

pub fn set_seasons(client: TestClient, project: Str, seasons: Str, variable: Str = "tas") -> Reply {
  client.put("{project}/observations/{variable}/seasons", "\{\"seasons\":{seasons}}")
}

pub fn new_run(
  model: Str,
  scenario: Str = "ssp245",
  variable: Str = "tas",
  training: [F64] = [10, 20, 30],
  future: [F64] = [25],
) -> Text {
  run_of(model, series_in(1990, training), series_in(2050, future), scenario, variable)
}

// Like `new_run`, for series that are already JSON.
pub fn run_of(
  model: Str,
  training: Str,
  future: Str,
  scenario: Str = "ssp245",
  variable: Str = "tas",
) -> Text {
  """
    \{"model":"{model}","scenario":"{scenario}","variable":"{variable}",
    "period":\{"first":2041,"last":2070},
    "training":{training},"future":{future}}
    """
}

pub fn push(client: TestClient, project: Str, runs: [Text]) -> Reply {
  client.post("{project}/runs", "\{\"runs\":[{runs.join(",")}]}")
}

// Returns the run's path.
pub fn add_run(client: TestClient, project: Str, run: Text) -> Text {
  "{project}/runs/{push(client, project, [run]).text_at("ids.0")}"
}

// `run` is the original's path.
pub fn copy_run(client: TestClient, run: Str, project: Str) -> Reply {
  id = run.cut_last('/').1 else panic("it's a path")
  client.post("{project}/runs/copy", json.object().put("run", id).finish())
}

pub fn becomes_corrected(client: TestClient, run: Str) -> Bool {
  becomes_true(2m, () => client.get(run).text_at("status") == "corrected")
}

pub fn request_key(client: TestClient, project: Str, name: Str, label: Text? = none) -> Reply {
  body = json.object().put("label", label else "{name}'s script").put("password", password_of(name))
  client.post("{project}/keys", body.finish())
}

pub fn script_with(key: Reply) -> TestClient {
  as_user("script {key.text_at("id")}").with_header("authorization", "Bearer {key.text_at("key")}")
}
