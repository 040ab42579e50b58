// Runs whose variable has several seasons.
import keys { FakeKeys }
import tasks
import server/scenarios { TestClient, becomes_true, kill, start, wait }
import server/test_db
import ./monthly {
  Monthly, a_by_month, a_by_year, a_report_by_month, corrected, filled_rows, last_column, mapped,
  monthly_run, observe_monthly, observed, one_higher, run_a, uncovered,
}
import ./scenes {
  add_project, add_run, becomes_corrected, join, one_season, set_seasons, twelve_seasons,
  with_server,
}

with scenarios, Keys, KeyChecks = FakeKeys.with_keys([("DATABASE_URL", "".bytes)])

// The scene gets the owner, the project and run A, which has been corrected with twelve seasons.
fn with_run_a(scene: fn(TestClient, Text, Text)) {
  with_server(() => {
    ann = join("ann")
    project = add_project(ann)
    observe_monthly(ann, project, observed)
    run = add_run(ann, project, run_a())
    expect corrected(ann, run) == a_by_year
    expect set_seasons(ann, project, twelve_seasons).status() == 204
    expect corrected(ann, run) == a_by_month
    scene(ann, project, run)
  })
}

test "a mapping lists the seasons that have one, and goes back to its old form with one season" {
  with_run_a((ann, project, run) => {
    expect mapped(ann, run) == ["[1] 101", "[7] 101"]
    mapping = ann.get("{run}/mapping")
    ends = ["0.model.0", "0.observed.100", "1.model.0", "1.observed.100"]
    expect ends.map(end => mapping.json_at("seasons.{end}"))
      == ["4.000000000", "10.000000000", "12.000000000", "30.000000000"]

    _ = set_seasons(ann, project, one_season)
    expect corrected(ann, run) == a_by_year
    expect ann.get("{run}/mapping").int_at("model.size") == 101
  })
}

test "the same seasons in another order change nothing, and new observations are fitted by them" {
  with_run_a((ann, project, run) => {
    reversed = "[[12],[11],[10],[9],[8],[7],[6],[5],[4],[3],[2],[1]]"
    expect set_seasons(ann, project, reversed).status() == 204
    expect last_column(ann.get("{run}/corrected.csv")) == a_by_month
    expect test_db.rows("select revision from run") == [[some("1")]]

    observe_monthly(
      scenes.script_with(scenes.request_key(ann, project, "ann")),
      project,
      one_higher,
    )
    expect corrected(ann, run) == "21.5 10 17 19"
  })
}

test "seasons leave other variables' and other projects' runs alone" {
  with_run_a((ann, project, _) => {
    other = add_project(ann)
    observe_monthly(ann, other, observed)
    observe_monthly(ann, project, observed, "pr")
    runs = [add_run(ann, other, run_a()), add_run(ann, project, run_a().replace("tas", "pr"))]
    for run in runs { expect corrected(ann, run) == a_by_year }

    _ = set_seasons(ann, project, "[[1,2,3,4,5,6],[7,8,9,10,11,12]]")
    observe_monthly(ann, project, one_higher)
    for run in runs {
      expect last_column(ann.get("{run}/corrected.csv")) == a_by_year
    }

    expect test_db.rows("select 1 from run where revision = 0").size == 2
  })
}

test "a season may span the new year, and one with no future values needs no mapping" {
  with_server(() => {
    ann = join("ann")
    project = add_project(ann)
    july: List<Text> = ["1990-07-01", "1990-07-02", "1990-07-03"]
    _ = ann.put("{project}/observations/tas", scenes.series(july + ["1981-01-15", "2010-12-31"], [
      -1, 0, 0, 0, 10,
    ]))
    _ = set_seasons(ann, project, "[[6,7,8],[12,2,1],[11,10,9],[3,4,5]]")
    training = scenes.series(["1990-12-15", "1995-02-01", "1990-04-01"], [4, 14, 100])
    future = scenes.series(["2050-02-30", "2050-12-01"], [9, 15])
    run = add_run(ann, project, scenes.run_of("A", training, future))
    expect corrected(ann, run) == "5 11" and mapped(ann, run) == ["[1,2,12] 101"]
    expect filled_rows(ann.get("{run}/monthly.csv"))
      == ["1,0,,,,", "2,,14,10,9,5", "4,,100,,,", "7,-0.333333334,,,,", "12,10,4,0,15,11"]
  })
}

test "each season has as many quantiles as its own training values call for" {
  with_server(() => {
    ann = join("ann")
    project = add_project(ann)
    days = List.filled_by(200, day => (1, F64(day * 7 % 200)))
    observe_monthly(ann, project, [(7, 4), (1, 1000), (7, 1)] + days + [(7, 3), (7, 2)])
    _ = set_seasons(ann, project, twelve_seasons)
    training: Monthly = [(7, 0), (1, 200), (7, 5), (7, 0)] + days.reversed() + [(7, 0)]
    run = add_run(ann, project, monthly_run("A", training, [(1, 199), (1, 199.5), (7, 0), (7, 6)]))
    expect corrected(ann, run) == "199 599.5 1.99 5" and mapped(ann, run) == ["[1] 201", "[7] 101"]
  })
}

test "a run with one training value is corrected against all of its season's observations" {
  with_server(() => {
    ann = join("ann")
    project = add_project(ann)
    observe_monthly(ann, project, List.filled_by(12, at => (at + 1, F64(at))))
    run = add_run(ann, project, monthly_run("A", [(7, 6)], [(7, 0), (7, 6), (7, 7)]))
    expect corrected(ann, run) == "-6 5.5 12"

    _ = set_seasons(ann, project, twelve_seasons)
    expect corrected(ann, run) == "0 6 7"
  })
}

// Its seasons' quantiles are then fewer than its training values.
test "a long run is corrected even if most of its training values have no observations" {
  with_run_a((ann, project, _) => {
    training: Monthly = [(1, 4), (1, 14)] + List.filled_by(200, day => (3, F64(day)))
    expect corrected(ann, add_run(ann, project, monthly_run("B", training, [(1, 9)]))) == "5"
  })
}

test "a run is uncovered until each of its future values has a season with a mapping" {
  with_run_a((ann, project, covered) => {
    run = add_run(
      ann,
      project,
      monthly_run("B", [(1, 4), (1, 14), (3, 8)], [(7, 9), (1, 9), (3, 9)]),
    )
    expect uncovered(ann, run) == "[3,7]"
    for result in ["corrected.csv", "mapping", "monthly.csv"] {
      refused = ann.get("{run}/{result}")
      expect refused.status() == 409 and refused.text_at("code") == "uncovered"
    }

    filter = "filter={`status = "uncovered"`.percent_encode()}"
    for runs in ["/runs", "{project}/runs"] {
      found = ann.get("{runs}?{filter}")
      expect found.int_at("total") == 1 and found.int_at("items.size") == 1
      expect found.text_at("items.0.model") == "B"
        and found.json_at("items.0.uncovered_months") == "[3,7]"
    }

    expect join("bo").get("/runs?{filter}").int_at("total") == 0
    expect ann.get("/runs?sort=-status").text_at("items.0.model") == "B"
    expect ann.get(covered).text_at("status") == "corrected"
    expect ann.get(covered).json_at("uncovered_months") == "[]"

    observe_monthly(ann, project, observed + [(3, 5)])
    expect ann.get(run).json_at("uncovered_months") != "[3,7]"
    expect uncovered(ann, run) == "[7]"

    _ = set_seasons(ann, project, "[[1,7],[2,3,4,5,6,8,9,10,11,12]]")
    expect ann.get(run).text_at("status") != "uncovered"
    expect corrected(ann, run) == "15 15 6" and ann.get(run).json_at("uncovered_months") == "[]"
  })
}

test "a viewer gets the monthly report once the run is corrected" {
  with_run_a((ann, project, run) => {
    bo = join("bo")
    expect bo.get("{run}/monthly.csv").status() == 404
    _ = scenes.set_role(ann, project, "bo", "viewer")
    sheet = bo.get("{run}/monthly.csv")
    expect filled_rows(sheet) == a_report_by_month
    expect sheet.header("content-type") == bo.get("{run}/corrected.csv").header("content-type")

    waiting = add_run(ann, project, run_a().replace("tas", "pr"))
    refused = bo.get("{waiting}/monthly.csv")
    expect refused.status() == 409 and refused.text_at("code") == "not_corrected"
  })
}

// ## Changes that overlap other work

fn count_with(client: TestClient, status: Str) -> Int {
  client.get("/runs?limit=1&filter={"status = '{status}'".percent_encode()}").int_at("total")
}

// Expects each of run A's results to be refused, or to be that for twelve seasons.
fn expect_by_month_or_refused(client: TestClient, run: Str) {
  sheet = client.get("{run}/corrected.csv")
  expect sheet.status() == 409 or last_column(sheet) == a_by_month
  mapping = client.get("{run}/mapping")
  expect mapping.status() == 409 or mapping.int_at("seasons.size") == 2
  report = client.get("{run}/monthly.csv")
  expect report.status() == 409 or filled_rows(report) == a_report_by_month
}

test "seasons that are chosen amid 200 corrections, just before a crash, reach every run" {
  set_time_limit(5m)
  with_server(() => {
    ann = join("ann")
    project = add_project(ann)
    observe_monthly(ann, project, observed)
    pushed = scenes.push(ann, project, List.filled_by(200, n => run_a("A{n}")))
    runs = List.filled_by(200, n => "{project}/runs/{pushed.text_at("ids.{n}")}")

    scenarios.set_peer("sql", :slow(20ms))
    expect becomes_true(2m, () => count_with(ann, "corrected") >= 20)
    expect count_with(ann, "pending") >= 20
    expect set_seasons(ann, project, twelve_seasons).status() == 204
    kill()
    scenarios.set_peer("sql", :ok)
    start([])

    for run in runs { expect_by_month_or_refused(ann, run) }
    expect becomes_true(2m, () => count_with(ann, "corrected") == 200)
    expect test_db.rows("select 1 from run where corrected_amounts = array[20.5, 9, 16, 18]").size
      == 200
  })
}

// The database is slowed, so some of these delays fall inside a correction.
test "when seasons race observations, a push and the background work, neither change is lost" {
  (delay, late) = (100ms * each(0..12), each(0, 1))
  with_run_a((ann, project, _) => {
    // Until March shares a season with January, this run is uncovered.
    future: Monthly = [(3, 9)]
    early = add_run(ann, project, monthly_run("B", [(1, 4), (1, 14)], future))
    scenarios.set_peer("sql", :slow(20ms))
    since = scenarios.checkpoint()
    _ = tasks.map_index(3, i => {
      if i == late { wait(delay) }
      match i {
        0 => {
          expect set_seasons(ann, project, "[[1,2,3,4,5,6],[7,8,9,10,11,12]]").status() == 204
          expect ann.get(early).text_at("status") != "uncovered"
        }
        1 => observe_monthly(ann, project, one_higher)
        else => {
          _ = add_run(ann, project, monthly_run("C", [(1, 4), (1, 14)], future))
        }
      }
    })

    expect becomes_true(2m, () => count_with(ann, "corrected") == 3)
    expect test_db.rows("select corrected_amounts[1]::float8 from run order by model")
      == [[some("21.5")], [some("6")], [some("6")]]
    expect not since.was_logged("will be retried")  // The database had no stale result to refuse.
  })
}

// A report takes several statements, and these head starts put the change between each two.
test "a report that overlaps a change of seasons is never made from those that left it uncovered" {
  head_start = 20ms * each(0..20)
  with_server(() => {
    ann = join("ann")
    project = add_project(ann)
    observe_monthly(ann, project, observed)
    run = add_run(ann, project, monthly_run("B", [(1, 4), (1, 14)], [(3, 9)]))
    expect corrected(ann, run) == "15"

    scenarios.set_peer("sql", :slow(20ms))
    (_, sheet) = tasks.all(
      () => expect set_seasons(ann, project, twelve_seasons).status() == 204,
      () => {
        wait(head_start)
        ann.get("{run}/monthly.csv")
      },
    )

    expect sheet.status() == 409 or filled_rows(sheet) == ["1,5,9,15,,", "3,,,,9,15", "7,25,,,,"]
  })
}
