// Helpers for the tests that run the real server beside an empty database.
import json
import server/db { Schema }
import server/scenarios { TestClient, anonymous, as_user }
import server/test_db
import ./database
import ./main

pub fn with_server(scene: fn()) { test_db.run(main.main, database.Migrations.steps, scene) }

pub fn login(name: Str) -> Text {
  json.object().put("name", name).put("password", "{name}'s long password").finish()
}

pub fn join(name: Str) -> TestClient {
  as_user(name).with_login(anonymous().post("/join", login(name)))
}

pub const new_project: Str = `{"name":"Alps","training_years":{"first":1981,"last":2010}}`

// Returns the project's path.
pub fn add_project(owner: TestClient) -> Text {
  "/projects/{owner.post("/projects", new_project).text_at("id")}"
}
