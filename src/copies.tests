// Copying a run into another project.
import keys { FakeKeys }
import tasks
import server/db
import server/scenarios { TestClient, becomes_true, wait }
import server/test_db
import ./calendar { Month }
import ./monthly {
  Monthly, a_by_year, corrected, filled_rows, monthly_run, observe_monthly, observed, one_higher,
  run_a, monthly_series, uncovered,
}
import ./scenes {
  add_project, add_run, copy_run, join, one_season, set_role, set_seasons, twelve_seasons,
  with_server,
}

with scenarios, Keys, KeyChecks = FakeKeys.with_keys([("DATABASE_URL", "".bytes)])

// Ann owns both projects. `a` is the path of run A, which is in Alps and has been corrected.
data ProjectPair { ann: TestClient, alps: Text, baltic: Text, a: Text }

const a_in_baltic: Str = "16 16 24.333333333 8.5"

fn with_pair(scene: fn(ProjectPair)) {
  with_server(() => {
    ann = join("ann")
    (alps, baltic) = (add_project(ann), add_project(ann))
    observe_monthly(ann, alps, observed)
    observe_monthly(ann, baltic, one_higher)
    a = add_run(ann, alps, run_a().replace(`"period"`, `"realization":"r3","period"`))
    expect corrected(ann, a) == a_by_year
    scene(ProjectPair { ann, alps, baltic, a })
  })
}

// Returns the copy's path.
fn ProjectPair.add_copy(self, run: Str, project: Str) -> Text {
  copied = copy_run(@ann, run, project)
  expect copied.status() == 201
  "{project}/runs/{copied.text_at("id")}"
}

fn ProjectPair.total(self) -> Int { @ann.get("/runs").int_at("total") }

// Returns the run's download, mapping and report.
fn ProjectPair.results(self, run: Str) -> List<Text> {
  ["corrected.csv", "mapping", "monthly.csv"].map(name => {
    reply = @ann.get("{run}/{name}")
    expect reply.status() == 200
    reply.body
  })
}

// Returns every column of the run, and the version of its row, which any update would change.
fn saved_row(run: Str) -> List<List<Text?>> {
  id = run.cut_last('/').1 else panic("it's a path")
  rows = test_db.rows("select xmin::text, run::text from run where id::text = {id}")
  expect rows.size == 1
  rows
}

test "a copy is the same run with an id of its own, and is corrected by its new project" {
  with_pair(pair => {
    before = saved_row(pair.a)
    path = pair.add_copy(pair.a, pair.baltic)
    (original, shown) = (pair.ann.get(pair.a), pair.ann.get(path))
    for field in ["model", "scenario", "variable", "realization", "period"] {
      expect shown.json_at(field) == original.json_at(field)
    }

    for field in ["id", "created_at"] { expect shown.text_at(field) != original.text_at(field) }
    expect shown.text_at("realization") == "r3"
    expect "/projects/{shown.text_at("project")}" == pair.baltic
    expect corrected(pair.ann, path) == a_in_baltic
    expect saved_row(pair.a) == before and corrected(pair.ann, pair.a) == a_by_year
    expect pair.total() == 2
  })
}

test "a copy follows its own project's seasons, and outlasts the original's project" {
  with_pair(pair => {
    _ = set_seasons(pair.ann, pair.baltic, twelve_seasons)
    path = pair.add_copy(pair.a, pair.baltic)
    expect corrected(pair.ann, path) == "21.5 10 17 19"
    expect filled_rows(pair.ann.get("{path}/monthly.csv"))[1] == "7,26,22,26,11.5,20.25"

    before = pair.results(path)
    expect pair.ann.delete(pair.alps).status() == 204
    expect pair.results(path) == before

    _ = set_seasons(pair.ann, pair.baltic, one_season)
    expect corrected(pair.ann, path) == a_in_baltic
  })
}

test "a copy takes neither the status nor the results of its original" {
  with_pair(pair => {
    _ = set_seasons(pair.ann, pair.alps, twelve_seasons)
    run_b = monthly_run("B", [(1, 4), (1, 14), (3, 8)], [(7, 9), (1, 9), (3, 9)])
    b = add_run(pair.ann, pair.alps, run_b)
    expect uncovered(pair.ann, b) == "[3,7]"

    path = pair.add_copy(b, pair.baltic)
    expect corrected(pair.ann, path) == "18.5 18.5 18.5"
    expect pair.ann.get(path).json_at("uncovered_months") == "[]"

    before = (saved_row(b), saved_row(path))
    waiting = pair.add_copy(b, add_project(pair.ann))
    wait(2s)
    expect pair.ann.get(waiting).text_at("status") == "awaiting_observations"
    expect pair.ann.delete(waiting).status() == 204
    expect (saved_row(b), saved_row(path)) == before
  })
}

test "a copy keeps each saved value and date exactly, in order, and doesn't judge them again" {
  with_pair(pair => {
    training = monthly_series(1990, [(1, 4), (1, 14), (7, 12), (7, 32)])
    future = scenes.series(
      ["2070-02-30", "2041-01-01", "2041-01-01"],
      [999999999.123456, -9999.0000000001, 0.1234567891],
    )
    c = add_run(pair.ann, pair.alps, scenes.run_of("C", training, future))
    path = pair.add_copy(c, pair.baltic)
    expect scenes.becomes_corrected(pair.ann, path)
    expect pair.ann.get("{path}/corrected.csv").body.lines()[1..] == [
      "2070-02-30,999999999.123456,999999998.123456",
      "2041-01-01,-9999,-10002",
      "2041-01-01,0.123456789,-2.876543211",
    ]
  })
}

// Sent as a float, this has up to 18 digits, of which up to 12 are after the point.
type Digits = Int where -999_999_999_999_999_999 <= it <= 999_999_999_999_999_999
type Places = Int where 9 <= it <= 12
type Drawn = List<(Month, Digits, Places)> where it.size <= 8

// The first value keeps the series from being refused as empty or tiny.
fn samples_of(drawn: Drawn) -> Monthly {
  first: Monthly = [(1, 1)]
  first + drawn.map(((month, digits, places)) => (Int(month), F64(digits) / F64(10.pow(places))))
}

// Returns what's shown of the run, apart from which one it is.
fn ProjectPair.answers(self, run: Str) -> List<Text> {
  expect becomes_true(2m, () => @ann.get(run).text_at("status") != "pending")
  shown = @ann.get(run)
  ["status", "uncovered_months"].map(field => shown.json_at(field))
    + ["corrected.csv", "mapping", "monthly.csv"].map(name => @ann.get("{run}/{name}").body)
}

test "a copy gives the same answers as a push of its original's upload" (
  training: Drawn,
  future: Drawn,
  observations: Drawn,
  has_two_seasons: Bool,
) {
  set_time_limit(2m)
  with_pair(pair => {
    twin = add_project(pair.ann)
    for project in [pair.baltic, twin] {
      observe_monthly(pair.ann, project, samples_of(observations))
      if has_two_seasons {
        _ = set_seasons(pair.ann, project, "[[1,2,3,4,5,6],[7,8,9,10,11,12]]")
      }
    }

    upload = monthly_run("B", samples_of(training), samples_of(future))
    copied = pair.add_copy(add_run(pair.ann, pair.alps, upload), pair.baltic)
    expect pair.answers(copied) == pair.answers(add_run(pair.ann, twin, upload))
  })
}

fn ProjectPair.expect_refused(self, run: Str, project: Str, status: Int, code: Str? = none) {
  before = @total()
  refused = copy_run(@ann, run, project)
  expect refused.status() == status and @total() == before
  if code is some(expected) { expect refused.text_at("code") == expected }
}

test "a copy is refused for a bad id, a missing run, a duplicate or other training years" {
  with_pair(pair => {
    for body in ["\{}", `{"run": "x"}`, `{"run": null}`] {
      expect pair.ann.post("{pair.baltic}/runs/copy", body).status() == 400 and pair.total() == 1
    }

    deleted = add_run(pair.ann, pair.alps, run_a("deleted"))
    expect pair.ann.delete(deleted).status() == 204
    pair.expect_refused(deleted, pair.baltic, 404)
    pair.expect_refused(pair.a, pair.alps, 409, "duplicate_run")
    pair.expect_refused(pair.a, scenes.add_project_for(pair.ann, 1991, 2020), 400)
    pair.expect_refused(pair.a, scenes.add_project_for(pair.ann, 1960, 1989), 400)
    _ = pair.add_copy(pair.a, scenes.add_project_for(pair.ann, 1990, 1990))
  })
}

test "a run that differs from the project's in any one way isn't a duplicate" {
  with_pair(pair => {
    _ = add_run(pair.ann, pair.baltic, run_a("B"))
    for (usual, other) in [
      (`"B"`, `"C"`),
      ("ssp245", "ssp585"),
      ("tas", "pr"),
      (`"period"`, `"realization":"r2","period"`),
      ("2041", "2042"),
      ("2070", "2069"),
    ] {
      original = add_run(pair.ann, pair.alps, run_a("B").replace(usual, other))
      _ = pair.add_copy(original, pair.baltic)
      pair.expect_refused(original, pair.baltic, 409, "duplicate_run")
    }
  })
}

// Gives the project this many runs, of a variable that has no observations.
fn fill(project: Str, runs: Int) {
  with db.Pool = db.new_pool(), db.Db = test_db.of_scene() {
    _ = db.execute(db.unchecked("""
      insert into run (
        project, model, scenario, variable, realization, first_year, last_year,
        training_dates, training_amounts, future_dates, future_amounts)
      select {project.trim_prefix("/projects/")}, 'M' || n, 'ssp245', 'pr', 'r1', 2041, 2070,
        array['1990-01-01'], array[1], array['2050-01-01'], array[1]
      from generate_series(1, {runs}::int) n
      """))
  }
}

test "a full project refuses a copy after checking its dates, and before looking for a duplicate" {
  with_pair(pair => {
    narrow = scenes.add_project_for(pair.ann, 1990, 1990)
    fill(narrow, 9_999)
    b = add_run(pair.ann, pair.alps, run_a("B"))
    _ = pair.add_copy(b, narrow)

    pair.expect_refused(pair.a, narrow, 409, "too_many_runs")
    pair.expect_refused(b, narrow, 409, "too_many_runs")
    training = scenes.series(["1990-01-15", "1991-01-01", "1990-07-15"], [1, 2, 3])
    wider =
      add_run(pair.ann, pair.alps, scenes.run_of("C", training, monthly_series(2050, [(1, 1)])))
    pair.expect_refused(wider, narrow, 400)
  })
}

test "a copy that's repeated under its key gets its first reply, even once the original is gone" {
  with_pair(pair => {
    keyed = pair.ann.with_header("idempotency-key", "copy 1")
    (first, second) = (copy_run(keyed, pair.a, pair.baltic), copy_run(keyed, pair.a, pair.baltic))
    expect (first.status(), second.status()) == (201, 201) and first.body == second.body
    expect pair.ann.get("{pair.baltic}/runs").int_at("total") == 1
    pair.expect_refused(pair.a, pair.baltic, 409, "duplicate_run")

    expect pair.ann.delete(pair.a).status() == 204
    expect copy_run(keyed, pair.a, pair.baltic).body == first.body
  })
}

// ## Who may copy what

test "a viewer of the original may copy it to a project where they're an editor" {
  with_pair(pair => {
    bo = join("bo")
    _ = set_role(pair.ann, pair.alps, "bo", "viewer")
    expect copy_run(bo, pair.a, pair.baltic).status() == 404
    _ = set_role(pair.ann, pair.baltic, "bo", "viewer")
    expect copy_run(bo, pair.a, pair.baltic).status() == 403
    _ = set_role(pair.ann, pair.baltic, "bo", "editor")
    expect copy_run(bo, pair.a, pair.baltic).status() == 201
  })
}

// Any other refusal would say that the run exists, or something about it.
test "to someone outside its project, a run is just like one that doesn't exist" {
  was_a_member = each(false, true)
  with_pair(pair => {
    bo = join("bo")
    if was_a_member {
      _ = set_role(pair.ann, pair.alps, "bo", "owner")
      expect pair.ann.delete(scenes.member_path(pair.ann, pair.alps, 1)).status() == 204
    }

    (has_a_copy, too_late) = (add_project(pair.ann), scenes.add_project_for(pair.ann, 1991, 2020))
    _ = pair.add_copy(pair.a, has_a_copy)
    for project in [pair.baltic, has_a_copy, too_late] {
      _ = set_role(pair.ann, project, "bo", "owner")
      hidden = copy_run(bo, pair.a, project)
      missing = copy_run(bo, "/00000000-0000-4000-8000-000000000000", project)
      expect (hidden.status(), missing.status()) == (404, 404) and hidden.body == missing.body
    }

    expect pair.total() == 2
  })
}

test "a key finds only its own project's runs, even if its creator is in the original's" {
  with_pair(pair => {
    script = scenes.script_with(scenes.request_key(pair.ann, pair.baltic, "ann"))
    expect copy_run(script, pair.a, pair.baltic).status() == 404

    own = add_run(script, pair.baltic, run_a("B"))
    expect copy_run(script, own, pair.baltic).text_at("code") == "duplicate_run"
    expect copy_run(script, own, pair.alps).status() == 404
    expect pair.total() == 2
  })
}

// ## Copies that overlap other work

test "a copy that's retried under its key is saved once, even if a reply is lost" {
  with_pair(pair => {
    keyed = pair.ann.with_header("idempotency-key", "copy 1")
    _ = simulate(only: [:lost_reply], () => copy_run(keyed, pair.a, pair.baltic))
    expect copy_run(keyed, pair.a, pair.baltic).status() == 201 and pair.total() == 2
  })
}

test "of copies that race each way between two projects, one of each is saved" {
  with_pair(pair => {
    b = add_run(pair.ann, pair.baltic, run_a("B"))
    scenarios.set_peer("sql", :slow(20ms))
    statuses = tasks.map_index(6, i => if i % 2 == 0 {
      copy_run(pair.ann, pair.a, pair.baltic).status()
    } else {
      copy_run(pair.ann, b, pair.alps).status()
    })

    expect statuses.sorted() == [201, 201, 409, 409, 409, 409] and pair.total() == 4
  })
}

test "a copy and a push that race for a project's last place don't both get it" {
  with_pair(pair => {
    fill(pair.baltic, 9_999)
    scenarios.set_peer("sql", :slow(20ms))
    (copied, pushed) = tasks.all(
      () => copy_run(pair.ann, pair.a, pair.baltic).status(),
      () => scenes.push(pair.ann, pair.baltic, [run_a("B")]).status(),
    )

    expect [copied, pushed].sorted() == [201, 409] and pair.total() == 10_001
  })
}

// Each call to the database takes 20 ms, so these head starts put the deletion between each two of
// the copy's calls.
test "a copy that races its original's deletion is saved whole, or gets 404" {
  set_time_limit(2m)
  with_pair(pair => {
    var statuses = Set<Int>()
    for head_start in -300..=300 by 20 {
      original = add_run(pair.ann, pair.alps, run_a("M{head_start}"))
      scenarios.set_peer("sql", :slow(20ms))
      (copied, _) = tasks.all(
        () => {
          wait(300ms)
          copy_run(pair.ann, original, pair.baltic)
        },
        () => {
          wait(Duration.from_ms(300 + head_start))
          expect pair.ann.delete(original).status() == 204
        },
      )

      scenarios.set_peer("sql", :ok)
      statuses.add(copied.status())
      if copied.status() == 201 {
        expect corrected(pair.ann, "{pair.baltic}/runs/{copied.text_at("id")}") == a_in_baltic
      }
    }

    expect statuses == Set.of([201, 404])
  })
}

test "a copy that races its project's first observations is corrected by them" {
  (delay, late) = (40ms * each(0..4), each(0, 1))
  with_pair(pair => {
    empty = add_project(pair.ann)
    scenarios.set_peer("sql", :slow(20ms))
    (path, _) = tasks.all(
      () => {
        if late == 0 { wait(delay) }
        pair.add_copy(pair.a, empty)
      },
      () => {
        if late == 1 { wait(delay) }
        observe_monthly(pair.ann, empty, one_higher)
      },
    )

    expect corrected(pair.ann, path) == a_in_baltic
  })
}
