import keys { FakeKeys }
import tasks
import server/scenarios
import ./scenes { join, with_server }

with scenarios, Keys, KeyChecks = FakeKeys.with_keys([("DATABASE_URL", "".bytes)])

test "only its members see a project" {
  with_server(() => {
    (ann, bo) = (join("ann"), join("bo"))
    project = scenes.add_project(ann)
    expect ann.get(project).json_at("training_years") == `{"first":1981,"last":2010}`
    expect ann.get("/projects").text_at("items.0.name") == "Alps"
    expect bo.get(project).status() == 404
    expect bo.get("/projects").int_at("items.size") == 0
  })
}

test "training years can't run backward" {
  with_server(() => {
    expect join("ann").post("/projects", scenes.new_project.replace("1981", "2011")).status() == 400
  })
}

test "of two requests for someone's last project, one is refused" {
  with_server(() => {
    ann = join("ann")
    for _ in 1..max_projects_per_creator { _ = scenes.add_project(ann) }
    statuses = tasks.map_index(2, _ => ann.post("/projects", scenes.new_project).status())
    expect statuses.sorted() == [201, 409]
  })
}

test "only an owner deletes a project" {
  with_server(() => {
    (ann, bo) = (join("ann"), join("bo"))
    project = scenes.add_project(ann)
    expect scenes.set_role(ann, project, "bo", "editor").status() == 204
    expect bo.delete(project).status() == 403
    expect ann.delete(project).status() == 204
    expect ann.get(project).status() == 404 and bo.get("/projects").int_at("items.size") == 0
  })
}
