// Helpers for the tests that run the real server beside an empty database.
import json
import server/db { Schema }
import server/scenarios { TestClient, anonymous, as_user }
import server/test_db
import ./database
import ./main

pub fn with_server(scene: fn()) { test_db.run(main.main, database.Migrations.steps, scene) }

pub fn login(name: Str) -> Text {
  json.object().put("name", name).put("password", "{name}'s long password").finish()
}

pub fn join(name: Str) -> TestClient {
  as_user(name).with_login(anonymous().post("/join", login(name)))
}
