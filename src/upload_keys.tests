import keys { FakeKeys }
import server/db
import server/scenarios
import server/test_db
import ./scenes {
  add_project, add_run, join, new_run, observe, push, request_key, script_with, with_server,
}

with scenarios, Keys, KeyChecks = FakeKeys.with_keys([("DATABASE_URL", "".bytes)])

test "a key uploads to its own project, and can do nothing else" {
  with_server(() => {
    ann = join("ann")
    (project, other) = (add_project(ann), add_project(ann))
    script = script_with(request_key(ann, project, "ann"))
    expect observe(script, project, [1]).status() == 204
    path = add_run(script, project, new_run("CESM2"))
    expect scenes.becomes_corrected(ann, path)

    expect observe(script, other, [1]).status() == 404
    expect push(script, other, [new_run("CESM2")]).status() == 404
    for url in [
      "/runs",
      "/projects",
      "{project}/keys",
      path,
      "{path}/corrected.csv",
      "{path}/monthly.csv",
    ] {
      expect script.get(url).status() == 401
    }

    expect script.delete(path).status() == 401
    expect request_key(script, project, "ann").status() == 401
  })
}

test "a key is made by an owner who gives their password, and works until it's revoked" {
  with_server(() => {
    (ann, bo) = (join("ann"), join("bo"))
    project = add_project(ann)
    _ = scenes.set_role(ann, project, "bo", "editor")
    expect request_key(bo, project, "bo").status() == 403
    expect request_key(ann, project, "someone else").status() == 403

    key = request_key(ann, project, "ann")
    listed = ann.get("{project}/keys")
    expect listed.int_at("items.size") == 1 and not listed.contains(key.text_at("key"))

    path = "{project}/keys/{key.text_at("id")}"
    expect bo.delete(path).status() == 403
    expect ann.delete(path).status() == 204
    expect observe(script_with(key), project, [1]).status() == 401
  })
}

test "a key loses its access when its creator does" {
  with_server(() => {
    (ann, bo) = (join("ann"), join("bo"))
    project = add_project(ann)
    _ = scenes.set_role(ann, project, "bo", "owner")
    script = script_with(request_key(bo, project, "bo"))

    _ = scenes.set_role(ann, project, "bo", "viewer")
    expect observe(script, project, [1]).status() == 403
    _ = ann.delete(scenes.member_path(ann, project, 1))
    expect observe(script, project, [1]).status() == 401
    _ = scenes.set_role(ann, project, "bo", "owner")
    expect observe(script, project, [1]).status() == 401
  })
}

test "a key's label has up to 200 characters" {
  with_server(() => {
    ann = join("ann")
    project = add_project(ann)
    expect request_key(ann, project, "ann", label: "é".repeat(200)).status() == 201
    expect request_key(ann, project, "ann", label: "é".repeat(201)).status() == 400
  })
}

test "a project holds 1,000 keys, whichever owners made them" {
  with_server(() => {
    (ann, bo) = (join("ann"), join("bo"))
    project = add_project(ann)
    _ = scenes.set_role(ann, project, "bo", "owner")
    first = request_key(ann, project, "ann")
    with db.Pool = db.new_pool(), db.Db = test_db.of_scene() {
      _ = db.execute(db.unchecked("""
        insert into st_key (id, sum, holder, maker, kind, seat, stamp, scopes, name, made)
        select id || n, sum || int4send(n), holder, maker, kind, seat, stamp, scopes, name, made
        from st_key, generate_series(1, 999) n
        """))
    }

    for refused in [request_key(ann, project, "ann"), request_key(bo, project, "bo")] {
      expect refused.status() == 409 and refused.text_at("code") == "too_many_keys"
    }

    expect request_key(ann, add_project(ann), "ann").status() == 201
    expect ann.delete("{project}/keys/{first.text_at("id")}").status() == 204
    expect [1, 2].map(_ => request_key(ann, project, "ann").status()) == [201, 409]
  })
}
