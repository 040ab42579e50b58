import keys { FakeKeys }
import tasks
import server/db
import server/scenarios { TestClient }
import server/test_db
import ./scenes { add_project, join, observe, one_season, set_seasons, twelve_seasons, with_server }

with scenarios, Keys, KeyChecks = FakeKeys.with_keys([("DATABASE_URL", "".bytes)])

test "an upload replaces its variable's observations, and no other's" {
  with_server(() => {
    ann = join("ann")
    project = add_project(ann)
    expect observe(ann, project, [1, 2, 3], "pr").status() == 204
    expect observe(ann, project, [1, 2, 3], "tas").status() == 204
    expect observe(ann, project, [4], "tas").status() == 204

    listed = ann.get("{project}/observations")
    expect listed.int_at("items.size") == 2
    expect listed.int_at("items.0.samples") == 3 and listed.int_at("items.1.samples") == 1
  })
}

test "observations have to be in the training years, and come from an editor or an owner" {
  with_server(() => {
    (ann, bo) = (join("ann"), join("bo"))
    project = add_project(ann)
    late = ann.put("{project}/observations/tas", scenes.series_in(2011, [1]))
    expect late.status() == 400 and late.contains("dates[0] must be in the years 1981 to 2010")

    expect observe(bo, project, [1]).status() == 404
    _ = scenes.set_role(ann, project, "bo", "viewer")
    expect observe(bo, project, [1]).status() == 403
    _ = scenes.set_role(ann, project, "bo", "editor")
    expect observe(bo, project, [1]).status() == 204
  })
}

test "observations that are too small to keep are refused, and the earlier ones stay" {
  with_server(() => {
    ann = join("ann")
    project = add_project(ann)
    _ = observe(ann, project, [11, 21, 31])
    path = scenes.add_run(ann, project, scenes.new_run("CESM2"))
    expect scenes.becomes_corrected(ann, path)

    tiny: List<List<F64>> = [[1e-10, 2e-10, 4e-10], [0, -0.00000099]]
    for values in tiny {
      refused = observe(ann, project, values)
      expect refused.status() == 400 and refused.contains("values")
      expect refused.contains("use a unit that gives larger numbers")
      expect test_db.rows("select 1 from observations where amounts = '\{11,21,31}'").size == 1
      expect ann.get("{path}/corrected.csv").body.lines()[1] == "2050-01-01,25,26"
    }

    usable: List<List<F64>> = [[0, 0], [0, 1e-20, 0.000001], [-0.000001]]
    for values in usable { expect observe(ann, project, values).status() == 204 }
  })
}

test "observations with the fill value -9999 are refused, and the error says where it is" {
  with_server(() => {
    ann = join("ann")
    project = add_project(ann)
    refused = observe(ann, project, [8, -9999, 21])
    expect refused.status() == 400 and refused.contains("values[1]")
    expect refused.contains("leave missing days out")
    expect test_db.rows("select 1 from observations").is_empty()
    expect observe(ann, project, [-9999.5, -999, 9999]).status() == 204
  })
}

test "a project holds 1,000 variables, and a full one can still replace them" {
  with_server(() => {
    ann = join("ann")
    project = add_project(ann)
    with db.Pool = db.new_pool(), db.Db = test_db.of_scene() {
      _ = db.execute(db.unchecked("""
        insert into observations (project, variable, dates, amounts)
        select id, 'v' || n, array['1990-01-01'], array[1] from project, generate_series(1, 999) n
        """))
    }

    // Two uploads race for the last place.
    replies = tasks.map_index(2, i => observe(ann, project, [1], "last{i}"))
    expect replies.map(reply => reply.status()).sorted() == [204, 409]
    expect observe(ann, project, [1], "extra").text_at("code") == "too_many_variables"
    expect observe(ann, project, [2], "v1").status() == 204
    expect test_db.rows("select variable from observations").size == 1_000
    expect observe(ann, add_project(ann), [1], "extra").status() == 204
  })
}

// ## Seasons

// Returns each variable's, in the order of their names.
fn shown_seasons(client: TestClient, project: Str) -> List<Text> {
  listed = client.get("{project}/observations")
  List.filled_by(listed.int_at("items.size"), at => listed.json_at("items.{at}.seasons"))
}

test "seasons are one variable's in one project, are shown in order, and outlast its observations" {
  with_server(() => {
    ann = join("ann")
    (project, other) = (add_project(ann), add_project(ann))
    for variable in ["pr", "tas"] { _ = observe(ann, project, [1], variable) }
    _ = observe(ann, other, [1])
    expect shown_seasons(ann, project) == [one_season, one_season]

    expect set_seasons(ann, project, "[[6,7,8],[12,2,1],[11,10,9],[3,4,5]]").status() == 204
    quarters = "[[1,2,12],[3,4,5],[6,7,8],[9,10,11]]"
    expect shown_seasons(ann, project) == [one_season, quarters]

    script = scenes.script_with(scenes.request_key(ann, project, "ann"))
    expect observe(script, project, [2]).status() == 204
    expect shown_seasons(ann, project) == [one_season, quarters]
    expect shown_seasons(ann, other) == [one_season]
  })
}

test "bad seasons, or good ones from anyone but an editor or an owner, change nothing" {
  with_server(() => {
    (ann, bo) = (join("ann"), join("bo"))
    project = add_project(ann)
    _ = observe(ann, project, [11, 21, 31])
    expect scenes.becomes_corrected(ann, scenes.add_run(ann, project, scenes.new_run("A")))

    bad: List<Text> = [
      "[]",
      "[[1,2,3,4,5,6],[7,8,9,10,11]]",
      "[[1,2,3,4,5,6],[6,7,8,9,10,11,12]]",
      "[[1,1,2,3,4,5,6,7,8,9,10,11,12]]",
      "[[0,1,2,3,4,5,6,7,8,9,10,11]]",
      twelve_seasons.replace("[12]", "[12],[]"),
      twelve_seasons.replace("[12]", "[12],[13]"),
      twelve_seasons.replace("[12]", "[12.5]"),
      "[1,2,3,4,5,6,7,8,9,10,11,12]",
      "null",
    ]
    for each_bad in bad { expect set_seasons(ann, project, each_bad).status() == 400 }

    script = scenes.script_with(scenes.request_key(ann, project, "ann"))
    expect set_seasons(script, project, twelve_seasons).status() == 401
    expect set_seasons(ann, project, twelve_seasons, "pr").status() == 404
    expect set_seasons(bo, project, twelve_seasons).status() == 404
    _ = scenes.set_role(ann, project, "bo", "viewer")
    expect set_seasons(bo, project, twelve_seasons).status() == 403
    expect shown_seasons(bo, project) == [one_season]
    expect test_db.rows("select status from run where revision = 0") == [[some("corrected")]]

    _ = scenes.set_role(ann, project, "bo", "editor")
    expect set_seasons(bo, project, twelve_seasons).status() == 204
    expect shown_seasons(bo, project) == [twelve_seasons]
  })
}

test "a variable's time of upload moves with each upload, and not with its seasons" {
  with_server(() => {
    ann = join("ann")
    project = add_project(ann)
    _ = observe(ann, project, [8, 21, 40])
    first = uploaded_at(ann, project)

    scenarios.wait(1s)
    expect set_seasons(ann, project, twelve_seasons).status() == 204
    expect uploaded_at(ann, project) == first
    expect observe(ann, project, [8, 21, 40]).status() == 204
    expect uploaded_at(ann, project) > first
  })
}

fn uploaded_at(client: TestClient, project: Str) -> Moment {
  json.decode<Moment>(client.get("{project}/observations").json_at("items.0.uploaded_at"))
}
