import keys { FakeKeys }
import tasks
import server/scenarios
import ./scenes { add_project, join, member_path, with_server }

with scenarios, Keys, KeyChecks = FakeKeys.with_keys([("DATABASE_URL", "".bytes)])

test "an owner adds and removes collaborators, who may also leave" {
  with_server(() => {
    (ann, bo, cy) = (join("ann"), join("bo"), join("cy"))
    project = add_project(ann)
    expect scenes.set_role(ann, project, "Bo", "editor").status() == 204
    expect scenes.set_role(ann, project, "cy", "viewer").status() == 204
    expect scenes.set_role(ann, project, "nobody", "viewer").status() == 404
    listed = cy.get("{project}/members")
    expect listed.text_at("items.1.name") == "bo" and listed.text_at("items.1.role") == "editor"
    (bo_path, cy_path) = (member_path(ann, project, 1), member_path(ann, project, 2))

    expect scenes.set_role(bo, project, "bo", "owner").status() == 403
    expect bo.delete(cy_path).status() == 403
    expect cy.delete(cy_path).status() == 204
    expect ann.delete(bo_path).status() == 204
    expect bo.get(project).status() == 404 and cy.get(project).status() == 404
  })
}

test "a project keeps an owner, even if its two owners leave at once" {
  with_server(() => {
    owners = [join("ann"), join("bo")]
    project = add_project(owners[0])
    expect scenes.set_role(owners[0], project, "ann", "viewer").status() == 409
    expect scenes.set_role(owners[0], project, "bo", "owner").status() == 204
    paths = [0, 1].map(i => member_path(owners[0], project, i))
    statuses = tasks.map_index(2, i => owners[i].delete(paths[i]).status())
    expect statuses.sorted() == [204, 409]
  })
}
