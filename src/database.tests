import keys { FakeKeys }
import sql { Sql }
import server/scenarios
import server/test_db
import ./main
import ./scenes { add_project, add_run, becomes_corrected, join, new_run, observe, with_server }

with scenarios, Keys, KeyChecks = FakeKeys.with_keys([("DATABASE_URL", "".bytes)])

// Sends the statements in one transaction, as a careless handler or another program might, and
// expects the rule or the constraint with this name to refuse them.
fn expect_refusal(rule: Str, statements: [Sql]) {
  with db.Pool = db.new_pool(), db.Db = test_db.of_scene() {
    expect db.transaction(tx => {
      for statement in statements { tx.execute(db.unchecked(statement)) }
    }) fails e and "{e.detail()}".contains(rule)
  }
}

// The run of tas is corrected, and the run of pr is waiting. Another project has both variables.
fn with_two_runs(scene: fn()) {
  with_server(() => {
    ann = join("ann")
    (project, other) = (add_project(ann), add_project(ann))
    for variable in ["tas", "pr"] { _ = observe(ann, other, [1], variable) }
    _ = observe(ann, project, [11, 21, 31])
    _ = add_run(ann, project, new_run("CESM2", variable: "pr"))
    expect becomes_corrected(ann, add_run(ann, project, new_run("CESM2")))
    scene()
  })
}

const follows: Str = "run_follows_observations_and_seasons"

test "the database refuses to keep a correction once its observations have gone or changed" {
  with_two_runs(() => {
    expect_refusal(follows, ["delete from observations"])
    expect_refusal(follows, [
      "delete from observations",
      "insert into observations select distinct project, 'tas', array['1990-01-01'], array[5] from run",
    ])
    expect_refusal("observed_amounts_are_final", ["update observations set amounts = array[5]"])
  })
}

test "the database refuses a correction from other observations, or from none" {
  with_two_runs(() => {
    expect_refusal(follows, [
      """
        update run set corrected_from = (
          select upload_id from observations where variable = 'tas' and project <> run.project)
        where status = 'corrected'
        """,
    ])
    expect_refusal("has_source_only_if_corrected", ["update run set corrected_from = null"])
    expect_refusal("has_results_only_if_corrected", ["update run set corrected_amounts = null"])
    expect_refusal("has_results_only_if_corrected", [
      "update run set corrected_amounts = future_amounts",
    ])
  })
}

test "the database refuses a correction or an uncovered status that comes from other seasons" {
  with_two_runs(() => {
    halve: Sql = "update observations set seasons = '[[1,2,3,4,5,6],[7,8,9,10,11,12]]'"
    uncover: Sql = """
      update run set status = 'uncovered', uncovered_months = array[1],
        model_quantiles = null, observed_quantiles = null, corrected_amounts = null
      where variable = 'tas'
      """

    expect_refusal(follows, [halve])
    expect_refusal(follows, [uncover, halve])
    expect_refusal(follows, [uncover, "update observations set upload_id = default"])
    expect_refusal("has_months_only_if_uncovered", ["update run set uncovered_months = array[1]"])
    expect_refusal("has_months_only_if_uncovered", [
      uncover,
      "update run set uncovered_months = default",
    ])
  })
}

// A copy of an older build might still be running, and would try to save one.
test "the database refuses a mapping that has fewer quantiles than training values" {
  with_server(() => {
    ann = join("ann")
    project = add_project(ann)
    _ = observe(ann, project, [11, 21, 31])
    training = List.filled_by(102, day => F64(day))
    expect becomes_corrected(ann, add_run(ann, project, new_run("CESM2", training: training)))
    expect_refusal("has_quantile_for_each_value", [
      "update run set model_quantiles = model_quantiles[:101], observed_quantiles = observed_quantiles[:101]",
    ])
  })
}

test "the database refuses to leave a run where it would never be corrected" {
  with_two_runs(() => {
    expect_refusal(follows, [
      "insert into observations select distinct project, 'pr', array['1990-01-01'], array[5] from run",
    ])
    expect_refusal(follows, ["update run set variable = 'tas', model = 'B' where variable = 'pr'"])
    expect_refusal(follows, ["update run set status = 'pending' where variable = 'pr'"])
    expect_refusal(follows, [
      "update run set variable = 'tas', model = 'B', status = 'failed' where variable = 'pr'",
    ])
  })
}

test "an upgrade ties each saved correction to its observations, and pending work goes on" {
  inserts: [Sql] = [
    """
      with seat as (insert into st_seat (tenant, who, role) values ('tenant:1', 'ann', 'owner'))
      insert into project values ('tenant:1', 'Alps', 1981, 2010, 'ann')
      """,
    """
      insert into observations
      select 'tenant:1', unnest(array['pr', 'tas']), array['1990-01-01'], array[11]
      """,
    """
      insert into run (
        project, model, scenario, variable, realization, first_year, last_year, status,
        training_dates, training_amounts, future_dates, future_amounts,
        model_quantiles, observed_quantiles, corrected_amounts)
      select 'tenant:1', 'CESM2', 'ssp245', variable, 'r1', 2041, 2070, status,
        array['1990-01-01'], array[10], array['2050-01-01'], array[25], results, results, results
      from (values
        ('tas', 'corrected', array[7]), ('pr', 'pending', null), ('psl', 'awaiting_observations', null)
      ) as old (variable, status, results)
      """,
  ]

  test_db.run(main.main, Migrations.steps[..13], inserts: inserts, () => {
    expect scenarios.becomes_true(1m, () => {
      test_db.rows("""
        select corrected_amounts[1]::int from run join observations using (project, variable)
        where corrected_from = upload_id order by variable
        """)
        == [[some("26")], [some("7")]]
    })
  })
}

// The runs have the training values 0 to `last`, and the answers of 101 percentiles: the longest
// turned 199 into 599.
const percentile_runs: [Sql] = [
  """
    with seat as (insert into st_seat (tenant, who, role) values ('tenant:1', 'founder', 'owner'))
    insert into project values ('tenant:1', 'Alps', 1981, 2010, 'founder')
    """,
  """
    insert into observations values ('tenant:1', 'pr', array_fill('1990-01-01'::text, array[201]),
      array(select generate_series(0, 199)) || 1000)
    """,
  """
    insert into run (
      project, model, scenario, variable, realization, first_year, last_year, status, corrected_from,
      training_dates, training_amounts, future_dates, future_amounts,
      model_quantiles, observed_quantiles, corrected_amounts)
    select project, 'M' || last, 'ssp245', variable, 'r1', 2041, 2070, 'corrected', upload_id,
      dates[:last + 1], array(select generate_series(0, last)), array['2050-01-01'], array[199],
      array(select generate_series(0, 100) * last / 100.0),
      array(select generate_series(0, 198, 2)) || 1000,
      array[case last when 100 then 1099 when 101 then 1098 else 599 end]
    from observations, unnest(array[100, 101, 200]) last
    """,
]

test "an upgrade corrects again each run of over 101 training values, and shows no old answer" {
  test_db.run(main.main, Migrations.steps[..17], inserts: percentile_runs, () => {
    expect test_db.rows("select 1 from run where corrected_amounts[1] = 599").is_empty()

    ann = join("ann")
    with db.Pool = db.new_pool(), db.Db = test_db.of_scene() {
      _ = db.execute(db.unchecked("update st_seat set who = (select id from st_member)"))
    }

    runs = ann.get("/runs")
    for at, (pairs, corrected) in [(101, 1099), (102, 1098), (201, 199)] {
      path = "/projects/tenant:1/runs/{runs.text_at("items.{at}.id")}"
      expect becomes_corrected(ann, path)
      expect ann.get("{path}/corrected.csv").body.lines()[1] == "2050-01-01,199,{corrected}"
      expect ann.get("{path}/mapping").int_at("model.size") == pairs
    }

    expect test_db.rows("select model from run where revision = 0") == [[some("M100")]]
  })
}

test "saved series that would now be refused are still corrected, and can be copied" {
  with_server(() => {
    ann = join("ann")
    path = add_run(ann, add_project(ann), new_run("CESM2"))
    with db.Pool = db.new_pool(), db.Db = test_db.of_scene() {
      db.transaction(tx => {
        tx.execute(db.unchecked("""
          insert into observations select project, 'tas', training_dates, array[-9999, 8, 21] from run
          """))
        tx.execute(db.unchecked("""
          update run set status = 'pending',
            training_amounts = array[0, 1e-9, 2e-9], future_amounts = array[-9999]
          """))
      })
    }

    expect becomes_corrected(ann, path)
    expect ann.get("{path}/corrected.csv").body.lines()[1] == "2050-01-01,-9999,-19998"

    other = add_project(ann)
    _ = scenes.observe(ann, other, [1, 2, 3])
    copied = "{other}/runs/{scenes.copy_run(ann, path, other).text_at("id")}"
    expect becomes_corrected(ann, copied)
    expect ann.get("{copied}/corrected.csv").body.lines()[1] == "2050-01-01,-9999,-9998"
  })
}
