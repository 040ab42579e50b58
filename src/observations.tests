import keys { FakeKeys }
import server/scenarios
import ./scenes { add_project, join, observe, with_server }

with scenarios, Keys, KeyChecks = FakeKeys.with_keys([("DATABASE_URL", "".bytes)])

test "an upload replaces its variable's observations, and no other's" {
  with_server(() => {
    ann = join("ann")
    project = add_project(ann)
    expect observe(ann, project, [1, 2, 3], "pr").status() == 204
    expect observe(ann, project, [1, 2, 3], "tas").status() == 204
    expect observe(ann, project, [4], "tas").status() == 204

    listed = ann.get("{project}/observations")
    expect listed.int_at("items.size") == 2
    expect listed.int_at("items.0.samples") == 3 and listed.int_at("items.1.samples") == 1
  })
}

test "observations have to be in the training years, and come from an editor or an owner" {
  with_server(() => {
    (ann, bo) = (join("ann"), join("bo"))
    project = add_project(ann)
    late = ann.put("{project}/observations/tas", scenes.series_in(2011, [1]))
    expect late.status() == 400 and late.contains("dates[0] must be in the years 1981 to 2010")

    expect observe(bo, project, [1]).status() == 404
    _ = scenes.set_role(ann, project, "bo", "viewer")
    expect observe(bo, project, [1]).status() == 403
    _ = scenes.set_role(ann, project, "bo", "editor")
    expect observe(bo, project, [1]).status() == 204
  })
}
