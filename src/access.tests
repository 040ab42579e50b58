import keys { FakeKeys }
import tasks
import server/access_test { Customer }
import server/row
import server/scenarios { TestClient, wait }
import server/test_db
import ./scenes { join, with_server }

with scenarios, Keys, KeyChecks = FakeKeys.with_keys([("DATABASE_URL", "".bytes)])

fn set_up_customer(name: Str) -> Customer {
  (owner, editor, viewer) = (join(name), join("{name}-editor"), join("{name}-viewer"))
  leaver = join("{name}-leaver")
  id = owner.post("/projects", scenes.new_project.replace("Alps", name)).text_at("id")
  project = "/projects/{id}"
  for (who, role) in [("editor", "editor"), ("viewer", "viewer"), ("leaver", "owner")] {
    _ = scenes.set_role(owner, project, "{name}-{who}", role)
  }

  // The test copies this removal. Without one, it tries the route on the leaver, ahead of time.
  _ = join("{name}-visitor")
  _ = scenes.set_role(owner, project, "{name}-visitor", "viewer")
  expect owner.delete(scenes.member_path(owner, project, 4)).status() == 204

  script = scenes.script_with(scenes.request_key(owner, project, name))
  _ = scenes.observe(owner, project, [11, 21, 31])
  for seasons in [scenes.one_season, scenes.twelve_seasons] {
    expect scenes.set_seasons(editor, project, seasons).status() == 204
  }

  path = scenes.add_run(owner, project, scenes.new_run("{name}-1", future: [5, 25]))
  _ = scenes.add_run(script, project, scenes.new_run("{name}-2"))

  // Both customers have to send the same requests, so this can't poll.
  scenarios.wait(2s)
  expect owner.get("{path}/corrected.csv").status() == 200
  for runs in ["/runs", "{project}/runs"] {
    expect owner.get("{runs}?filter=first_year%3D2041&sort=-model").int_at("total") == 2
  }

  spare = scenes.add_run(owner, scenes.add_project(owner), scenes.new_run("{name}-3"))
  expect scenes.copy_run(owner, spare, project).status() == 201

  Customer {
    people: [owner, editor, viewer, script],
    refused: [(viewer, "POST PUT DELETE /projects/:project/*")],
    leavers: [(leaver, owner.new_request("DELETE", scenes.member_path(owner, project, 2), ""))],
  }
}

// This finds each route by itself, and fails if one customer can see, count or change another's
// data.
test "each route keeps projects apart" {
  set_time_limit(10m)
  access_test.run(with_server, set_up_customer, [
    :shared_input("POST /projects/:project/members", "name"),  // An owner may add any account.
  ])
}

test "a change refuses its sender before its inputs, however the project's id is spelled" {
  colon = each(":", "%3A")
  with_server(() => {
    (ann, bo, cy) = (join("ann"), join("bo"), join("cy"))
    project = scenes.add_project(ann).replace(":", colon)
    _ = scenes.observe(ann, project, [1])
    expect scenes.set_role(ann, project, "bo", "viewer").status() == 204
    for (client, bad, good) in [(cy, 404, 404), (bo, 403, 403), (ann, 400, 204)] {
      expect scenes.set_seasons(client, project, "[]").status() == bad
      expect scenes.set_seasons(client, project, scenes.twelve_seasons).status() == good
    }

    expect bo.delete("{project}/runs/x").status() == 403
    expect bo.delete("{project}/keys/x").status() == 403
    expect scenes.set_seasons(ann, project.replace(colon, "%253A"), "[]").status() == 404
    expect scenes.set_seasons(ann, "{project}%2Fx", scenes.one_season).status() == 400
  })
}

// ## Access that ends while an upload is under way

type Upload = observations | runs
type Sender = session | key
type Loss = demoted | removed | signed_out | project_deleted  // To sign a key out is to revoke it.

// A project with a second owner. The uploader is that owner, or a script with a key of theirs.
data Team { owner: TestClient, project: Text, uploader: TestClient, key_id: Text? }

fn Team.new(owner: TestClient, sender: Sender, name: Str = "bo") -> Team {
  (second, project) = (join(name), scenes.add_project(owner))
  _ = scenes.set_role(owner, project, name, "owner")
  if sender is :session {
    return Team { owner, project, uploader: second, key_id: none }
  }

  key = scenes.request_key(second, project, name)
  Team { owner, project, uploader: scenes.script_with(key), key_id: key.text_at("id") }
}

// Returns the reply's status.
fn Team.send(self, upload: Upload, over: Duration = 0s) -> Int {
  client = @uploader.with_slow_body(over)
  match upload {
    :observations => scenes.observe(client, @project, [1]).status()
    :runs => scenes.push(client, @project, [scenes.new_run("A")]).status()
  }
}

fn Team.take_access(self, loss: Loss) {
  reply = match (loss, @key_id) {
    (:demoted, _) => scenes.set_role(@owner, @project, "bo", "viewer")
    (:removed, _) => @owner.delete(scenes.member_path(@owner, @project, 1))
    (:signed_out, some(id)) => @owner.delete("{@project}/keys/{id}")
    (:signed_out, none) => @uploader.post("/logout", "")
    (:project_deleted, _) => @owner.delete(@project)
  }

  expect reply.status() == 204
}

fn saved_uploads() -> Int {
  test_db.rows("select 1 from run union all select 1 from observations").size
}

table refusal(sender: Sender, loss: Loss) -> Int {
  _        | :demoted    => 403
  _        | :signed_out => 401
  :session | _           => 404
  :key     | _           => 401
}

test "an upload is refused if its sender loses access while its body arrives" {
  (upload, sender, loss) = (each(Upload.all), each(Sender.all), each(Loss.all))
  with_server(() => {
    team = Team(join("ann"), sender)
    (status, _) = tasks.all(
      () => team.send(upload, over: 4s),
      () => {
        wait(2s)
        team.take_access(loss)
      },
    )

    expect (status, saved_uploads()) == (refusal(sender, loss), 0)
  })
}

// Changes the second owner's membership under the project's lock, as a route does, but takes a
// second to commit. A transaction can't sleep, so this slows the database and keeps it busy.
fn change_role_slowly(role: Role?) {
  scenarios.set_peer("sql", :slow(20ms))
  with db.Pool = db.new_pool(), db.Db = test_db.of_scene() {
    project = row.required(owned.owner_by_row(Projects.whole(), "name", "Alps"))
    db.transaction(tx => {
      tx.lock(project)
      seats = Seats.writable(project).where("n = (select max(n) from {Seats.readable(project)})")
      if role is some(new) {
        tx.must_change("update {seats} set role = {new}")
      } else {
        tx.must_change("delete from {seats}")
      }

      until = Clock.now() + 1s
      while Clock.now() < until { _ = tx.one<Int>("select 1") }
    })
  }
}

// The upload passes its first check, since the change hasn't committed, and waits for the lock.
test "an upload that has been admitted and read is saved only if its sender still has their role" {
  (upload, sender) = (each(Upload.all), each(Sender.all))
  role: Role? = each(some(Role.owner), some(Role.viewer), none)
  with_server(() => {
    team = Team(join("ann"), sender)
    (_, status) = tasks.all(() => change_role_slowly(role), () => team.send(upload, over: 500ms))
    success = if upload is :runs { 201 } else { 204 }
    expect (status, saved_uploads()) == if role is some(:owner) { (success, 1) } else { (404, 0) }
  })
}

// Each call to the database takes 20 ms, so these head starts put the ending between each two
// of the upload's calls.
test "once a key or a session has ended, an upload that had begun with it saves nothing more" {
  set_time_limit(2m)
  sender = each(Sender.all)
  with_server(() => {
    ann = join("ann")
    var statuses = List<Int>()
    for head_start in -200..=200 by 20 {
      team = Team(ann, sender, "bo{head_start}")
      scenarios.set_peer("sql", :slow(20ms))
      (status, saved_at_end) = tasks.all(
        () => {
          wait(200ms)
          team.send(:runs)
        },
        () => {
          wait(Duration.from_ms(200 + head_start))
          team.take_access(:signed_out)
          saved_uploads()
        },
      )

      scenarios.set_peer("sql", :ok)
      statuses.push(status)
      expect saved_uploads() == saved_at_end and saved_at_end == statuses.count(each => each == 201)
    }

    expect Set.of(statuses) == Set.of([401, 201])
  })
}
