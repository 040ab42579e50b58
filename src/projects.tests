import keys { FakeKeys }
import tasks
import server/scenarios
import ./scenes { join, with_server }

with scenarios, Keys, KeyChecks = FakeKeys.with_keys([("DATABASE_URL", "".bytes)])

test "only its members see a project" {
  with_server(() => {
    (ann, bo) = (join("ann"), join("bo"))
    project = scenes.add_project(ann)
    expect ann.get(project).json_at("training_years") == `{"first":1981,"last":2010}`
    expect ann.get("/projects").text_at("items.0.name") == "Alps"
    expect bo.get(project).status() == 404
    expect bo.get("/projects").int_at("items.size") == 0
  })
}

test "training years can't run backward" {
  with_server(() => {
    expect join("ann").post("/projects", scenes.new_project.replace("1981", "2011")).status() == 400
  })
}

test "a project's name has up to 200 characters" {
  with_server(() => {
    ann = join("ann")
    for (size, status) in [(200, 201), (201, 400)] {
      body = scenes.new_project.replace("Alps", "é".repeat(size))
      expect ann.post("/projects", body).status() == status
    }
  })
}

test "of two requests for someone's last project, one is refused" {
  with_server(() => {
    ann = join("ann")
    for _ in 1..100 { _ = scenes.add_project(ann) }
    statuses = tasks.map_index(2, _ => ann.post("/projects", scenes.new_project).status())
    expect statuses.sorted() == [201, 409]
  })
}

test "the limit of 100 projects counts just those that someone created and is still in" {
  with_server(() => {
    (ann, bo) = (join("ann"), join("bo"))
    _ = scenes.set_role(bo, scenes.add_project(bo), "ann", "owner")
    projects = List.filled_by(100, _ => scenes.add_project(ann))
    refused = ann.post("/projects", scenes.new_project)
    expect refused.status() == 409 and refused.text_at("code") == "too_many_projects"
    expect bo.post("/projects", scenes.new_project).status() == 201

    // Deleting one frees a place, and so does leaving one.
    expect ann.delete(projects[0]).status() == 204
    _ = scenes.set_role(ann, projects[1], "bo", "owner")
    expect ann.delete(scenes.member_path(ann, projects[1], 0)).status() == 204
    expect [1, 2, 3].map(_ => ann.post("/projects", scenes.new_project).status()) == [201, 201, 409]
  })
}

test "only an owner deletes a project" {
  with_server(() => {
    (ann, bo) = (join("ann"), join("bo"))
    project = scenes.add_project(ann)
    expect scenes.set_role(ann, project, "bo", "editor").status() == 204
    expect bo.delete(project).status() == 403
    expect ann.delete(project).status() == 204
    expect ann.get(project).status() == 404 and bo.get("/projects").int_at("items.size") == 0
  })
}
