import keys { FakeKeys }
import server/access_test { Customer }
import server/scenarios
import ./scenes { join, with_server }

with scenarios, Keys, KeyChecks = FakeKeys.with_keys([("DATABASE_URL", "".bytes)])

fn set_up_lab(name: Str) -> Customer {
  (owner, editor, viewer) = (join(name), join("{name}-editor"), join("{name}-viewer"))
  leaver = join("{name}-leaver")
  id = owner.post("/projects", scenes.new_project.replace("Alps", name)).text_at("id")
  project = "/projects/{id}"
  for (who, role) in [("editor", "editor"), ("viewer", "viewer"), ("leaver", "owner")] {
    _ = scenes.set_role(owner, project, "{name}-{who}", role)
  }

  // The test copies this removal. Without one, it tries the route on the leaver, ahead of time.
  _ = join("{name}-visitor")
  _ = scenes.set_role(owner, project, "{name}-visitor", "viewer")
  expect owner.delete(scenes.member_path(owner, project, 4)).status() == 204

  script = scenes.script_with(scenes.request_key(owner, project, name))
  _ = scenes.observe(owner, project, [11, 21, 31])
  path = scenes.add_run(owner, project, scenes.new_run("{name}-1", future: [5, 25]))
  _ = scenes.add_run(script, project, scenes.new_run("{name}-2"))

  // Both labs have to send the same requests, so this can't poll.
  scenarios.wait(2s)
  expect owner.get("{path}/corrected.csv").status() == 200
  for runs in ["/runs", "{project}/runs"] {
    expect owner.get("{runs}?filter=first_year%3D2041&sort=-model").int_at("total") == 2
  }

  Customer {
    people: [owner, editor, viewer, script],
    refused: [(viewer, "POST PUT DELETE /projects/:project/*")],
    leavers: [(leaver, owner.new_request("DELETE", scenes.member_path(owner, project, 2), ""))],
  }
}

// This finds each route by itself, and fails if one lab can see, count or change another's data.
test "each route keeps projects apart" {
  set_time_limit(10m)
  access_test.run(with_server, set_up_lab, [
    :shared_input("POST /projects/:project/members", "name"),  // An owner may add any account.
  ])
}
